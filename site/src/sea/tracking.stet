// What the viewer is told about one reading or one craft. No carrier knows this much.
import ../rules/carrier { CarrierId, ReadingId }
import ./craft { Craft }
import ./expedition { Expedition, beats_per_second }

pub data Share { key holder: CarrierId, name: Text, permits: Int }

pub fn shares(sea: Expedition, id: ReadingId) -> List<Share> {
  sea.fleet.filter_map(craft => Share {
    holder: craft.id,
    name: craft.name,
    permits: try sea.network.carriers[craft.id].copies.get(id),
  })
}

// Prefers a reading that has set out but not arrived, and then the newest.
pub fn worth_following(sea: Expedition) -> ReadingId? {
  sea.network.readings.keys()
    .max_by(id => (sea.network.readings[id].delivery is none, shares(sea, id).size > 1, id))
}

pub fn reading_status(sea: Expedition, id: ReadingId) -> Text {
  reading = sea.network.readings[id]
  if reading.delivery is not none { return "Delivered. These copies are waiting for word of it." }
  "Taken {seconds_since(sea, reading.taken_at)} s ago, and not yet delivered."
}

pub fn craft_status(sea: Expedition, craft: Craft) -> Text {
  met_buoy_at = sea.network.carriers[craft.id].met_buoy_at
  if craft.stage == :homeward { return "Taking its copies home to the buoy." }
  if met_buoy_at == 0 and craft.has_moved { return "Hasn't met the buoy since it moved." }
  if met_buoy_at == 0 { return "Has never met the buoy." }
  "Met the buoy {seconds_since(sea, met_buoy_at)} s ago."
}

fn seconds_since(sea: Expedition, beat: Int) -> Int { (sea.network.now - beat) / beats_per_second }

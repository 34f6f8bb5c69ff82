// What the viewer is told about one reading or one craft. No carrier knows this much.
import ../rules/carrier { CarrierId, ReadingId }
import ./craft { Craft }
import ./expedition { Expedition }
import ./meetings { Event, beats_per_second }

pub data Share { key holder: CarrierId, name: Text, permits: Int }

pub fn shares(sea: Expedition, id: ReadingId) -> List<Share> {
  sea.fleet.filter_map(craft => Share {
    holder: craft.id,
    name: craft.name,
    permits: try sea.network.carriers[craft.id].copies.get(id),
  })
}

// Prefers a reading that has set out but not arrived, and then the newest.
fn appeal(sea: Expedition, id: ReadingId) -> (Bool, Bool, ReadingId) {
  (sea.network.readings[id].delivery is none, shares(sea, id).size > 1, id)
}

pub fn worth_following(sea: Expedition) -> ReadingId? {
  sea.network.readings.keys().max_by(id => appeal(sea, id))
}

const patience_seconds = 60.0

// The reading that the inspector follows. `stirred_at` is when each reading was taken or last had a
// permit move, for those where that was in the last minute.
pub type Follower {
  pub readonly reading: ReadingId?,
  is_picked_by_hand: Bool = false,
  chosen_at: F64,
  stirred_at: Map<ReadingId, F64> = Map(),
}

pub fn Follower.new(sea: Expedition) -> Follower {
  Follower { reading: worth_following(sea), chosen_at: sea.time }
}

pub fn Follower.pick(edit self, id: ReadingId) { (@reading, @is_picked_by_hand) = (id, true) }

pub fn Follower.advance(edit self, sea: Expedition, events: [Event]) {
  for event in events {
    if event is :recorded(_, id, _) | :handed(_, _, id) | :discarded(_, id) {
      @stirred_at[id] = sea.time
    }
  }

  @stirred_at.retain((_, time) => sea.time - time < patience_seconds)
  if @reading is some(id) and sea.network.readings.has(id) {
    is_stranded = not @stirred_at.has(id) and sea.time - @chosen_at >= patience_seconds
    if @is_picked_by_hand or not is_stranded { return }
  }

  // One stranded reading is only swapped for another if nothing is stirring.
  next =
    sea.network.readings.keys().max_by(id => (id != @reading, @stirred_at.has(id), appeal(sea, id)))
  (@reading, @is_picked_by_hand, @chosen_at) = (next, false, sea.time)
}

pub fn reading_status(sea: Expedition, id: ReadingId) -> Text {
  reading = sea.network.readings[id]
  if reading.delivery is not none { return "Delivered. These copies are waiting for word of it." }
  "Taken {seconds_since(sea, reading.taken_at)} s ago, and not yet delivered."
}

pub fn craft_status(sea: Expedition, craft: Craft) -> Text {
  met_buoy_at = sea.network.carriers[craft.id].met_buoy_at
  if craft.stage == :homeward { return "Taking its copies home to the buoy." }
  if met_buoy_at == 0 and craft.has_moved { return "Hasn't met the buoy since it moved." }
  if met_buoy_at == 0 { return "Has never met the buoy." }
  "Met the buoy {seconds_since(sea, met_buoy_at)} s ago."
}

fn seconds_since(sea: Expedition, beat: Int) -> Int { (sea.network.now - beat) / beats_per_second }

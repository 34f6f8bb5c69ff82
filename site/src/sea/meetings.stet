// What carriers do on each beat of the clock.
import ../rules/carrier { CarrierId, ReadingId }
import ../rules/network { Network, buoy }

pub const beats_per_second = 8
pub const beat_seconds: F32 = 1 / F32(beats_per_second)

// A meeting moves one copy each way on a beat, so a brief one may not be long enough for them all.
pub const seconds_per_copy = beat_seconds

pub type Event =
  | recorded(source: CarrierId, reading: ReadingId, patch: Int)
  | handed(giver: CarrierId, taker: CarrierId, reading: ReadingId)
  | delivered(courier: CarrierId, reading: ReadingId, patch: Int)
  | told(teller: CarrierId, listener: CarrierId)
  | discarded(holder: CarrierId, reading: ReadingId)

// Word goes round first, to save handing on readings that have been delivered. Those that are
// `docked` at the buoy take no more copies, or a busy neighbor could keep them from ever emptying.
pub fn hold(edit network: Network, edit events: List<Event>, docked: [CarrierId] = []) {
  pairs = pairs_in_range(network)
  for visitor in network.carriers.keys() { network.meet_buoy(visitor) }
  for (teller, listener) in pairs {
    network.share_sighting(teller, listener)
    if network.tell(teller, listener) { events.push(:told(teller, listener)) }
  }

  for (giver, taker) in pairs {
    if docked.has(taker) { continue }
    if trade(edit network, giver, taker) is some(event) { events.push(event) }
  }

  for holder in network.carriers.keys() {
    if discard_one(edit network, holder) is some(event) { events.push(event) }
  }
}

// Each pair is listed both ways round.
pub fn pairs_in_range(network: Network) -> List<(CarrierId, CarrierId)> {
  ids = network.carriers.keys()
  ids.flat_map(a => ids.filter(b => network.are_in_range(a, b)).map(b => (a, b)))
}

// Passes on the oldest reading that can be passed.
fn trade(edit network: Network, giver: CarrierId, taker: CarrierId) -> Event? {
  for id in network.carriers[giver].copies.keys().sorted() {
    if network.has_word(giver, id) { continue }
    if taker == buoy and network.deliver(giver, id) {
      return :delivered(giver, id, network.readings[id].patch)
    }

    if network.hand_over(giver, taker, id) > 0 { return :handed(giver, taker, id) }
  }

  none
}

// Discards every copy that the holder has word of, without waiting for a beat.
pub fn discard_all(edit network: Network, holder: CarrierId) {
  while discard_one(edit network, holder) is not none {}
}

fn discard_one(edit network: Network, holder: CarrierId) -> Event? {
  for id in network.carriers[holder].copies.keys() {
    if network.discard(holder, id) {
      network.forget(id)
      return :discarded(holder, id)
    }
  }

  none
}

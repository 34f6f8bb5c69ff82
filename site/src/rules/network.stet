// Who holds which readings, and who has heard of their delivery. Other modules can only change a
// Network through these methods, so its claims hold whatever the rest of the world does.
import ./carrier { Carrier, CarrierId, Kind, ReadingId, Spot, allowance }

pub const buoy: CarrierId = 0

// `patch` is the part of the chart that it describes, and `delivery` its number in the buoy's log.
pub data Reading {
  patch: Int,
  source: CarrierId,
  taken_at: Int,
  delivery: Int? = none,
  retired: Int = 0,
}

pub type Network {
  pub readonly carriers: Map<CarrierId, Carrier>,
  pub readonly readings: Map<ReadingId, Reading> = Map(),
  pub readonly now: Int = 1,
  next_carrier: CarrierId = 1,
  next_reading: ReadingId = 1,
}
  // A reading's permits, held or retired, always total eight.
  claim every id, reading in @readings {
    @carriers.values().sum(carrier => carrier.permits(id)) + reading.retired == 8
  }
  // No carrier exceeds its memory, or holds a copy that isn't counted above.
  claim every _, carrier in @carriers { carrier.copies.size <= carrier.kind.memory }
  claim every _, carrier in @carriers {
    every id, _ in carrier.copies { @readings.has(id) }
  }
  claim every id, reading in @readings { id < @next_reading and reading.retired >= 0 }
  claim every id, _ in @carriers { id < @next_carrier }
  claim @carriers.has(buoy)

pub fn Network.new(buoy_at: Spot) -> Network {
  var carriers = Map<CarrierId, Carrier>()
  carriers[buoy] = Carrier { kind: :buoy, at: buoy_at }
  Network { carriers }
}

pub fn Network.are_in_range(self, a: CarrierId, b: CarrierId) -> Bool {
  a != b and @carriers[a].at.reaches(@carriers[b].at)
}

pub fn Network.tick(edit self) { @now += 1 }

pub fn Network.join(edit self, kind: Kind, at: Spot) -> CarrierId {
  id = @next_carrier
  @next_carrier += 1
  @carriers[id] = Carrier { kind, at }
  id
}

pub fn Network.move(edit self, id: CarrierId, to: Spot) { @carriers[id].at = to }

// Takes a new reading, unless the carrier's memory is full.
pub fn Network.record(edit self, source: CarrierId, patch: Int) -> ReadingId? {
  require @carriers.has(source)
  claim (result is not none) == (old @carriers[source]).has_room()
  claim if result is some(id) {
    @carriers[source].permits(id) == 8 and not (old @readings).has(id)
  }

  if not @carriers[source].has_room() { return none }
  id = @next_reading
  @next_reading += 1
  @readings[id] = Reading { patch, source, taken_at: @now }
  @carriers[source].copies[id] = allowance
  id
}

// Hands over some of a reading's permits with a copy, and returns how many that was.
pub fn Network.hand_over(edit self, giver: CarrierId, taker: CarrierId, id: ReadingId) -> Int {
  require @carriers.has(giver) and @carriers.has(taker)
  spec from = old @carriers[giver]
  spec to = old @carriers[taker]
  spec can_take = old @are_in_range(giver, taker)
    and to.kind == :submersible
    and to.has_room()
    and not to.copies.has(id)

  // Permits are halved, and a last one goes to whichever has met the buoy more recently.
  claim if can_take and from.permits(id) > 1 { result == from.permits(id) / 2 }
  claim if can_take and from.permits(id) == 1 {
    result == (if to.met_buoy_at > from.met_buoy_at { 1 } else { 0 })
  }

  claim if not can_take { result == 0 }
  claim @carriers[giver].permits(id) == from.permits(id) - result
  claim @carriers[taker].permits(id) == to.permits(id) + result

  if not @are_in_range(giver, taker) { return 0 }
  given = @carriers[giver].offer(@carriers[taker], id)
  if given == 0 { return 0 }

  kept = @carriers[giver].permits(id) - given
  if kept == 0 {
    _ = @carriers[giver].copies.swap_remove(id)
  } else {
    @carriers[giver].copies[id] = kept
  }

  @carriers[taker].copies[id] = given
  given
}

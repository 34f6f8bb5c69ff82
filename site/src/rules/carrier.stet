// A carrier is anything that can talk under water: the buoy, an instrument or a submersible.

pub const allowance = 8

// How far a carrier's voice reaches, in the units of a Spot.
pub const range = 80

// The farthest that a carrier may move on one beat. A craft covers 15 in a beat at top speed, but
// an uneven frame can make a beat nearly twice as long, and a Spot is rounded.
pub const stride = 32

pub type CarrierId = Int
pub type ReadingId = Int

// A copy always has at least one permit.
pub type Permits = Int where it >= 1

// `memory` is how many copies fit. The buoy needs none, since it radios each reading ashore.
pub table Kind | memory: Int {
  buoy         | 0
  instrument   | 10
  submersible  | 24
}

pub data Spot { x: Int, y: Int }

pub fn Spot.is_within(self, distance: Int, other: Spot) -> Bool {
  (across, down) = (@x - other.x, @y - other.y)
  across * across + down * down <= distance * distance
}

// What a submersible knows of the buoy: that some submersible met it on this beat. That has come
// through `hands` others, or none if the meeting was its own. It isn't word of a delivery.
pub data Sighting { beat: Int, hands: Int }

// A later sighting is better, and then one that came through fewer hands. Any is better than none.
pub fn is_better(sighting: Sighting?, other: Sighting?) -> Bool {
  ours = sighting else return false
  theirs = other else return true
  ours.beat > theirs.beat or (ours.beat == theirs.beat and ours.hands < theirs.hands)
}

// The buoy numbers its deliveries from 1, and carriers always pass on all that they've heard. So
// one number says what a carrier knows: it has word of every delivery up to `heard`.
// `met_buoy_at` and `moved_at` are beats of the network's clock, or 0 for never. A carrier is
// outbound from its launch or a new order until it has reached its loop or station, or has been
// recalled.
pub data Carrier {
  kind: Kind,
  at: Spot,
  copies: Map<ReadingId, Permits> = Map(),
  heard: Int = 0,
  is_outbound: Bool = true,
  met_buoy_at: Int = 0,
  sighting: Sighting? = none,
  moved_at: Int = 0,
}

pub fn Carrier.permits(self, reading: ReadingId) -> Int { @copies.get(reading) else 0 }

// The claim repeats the sizes on purpose. The Network's claim on memory goes by the table of Kinds,
// so it would still hold after a slip in that table, and this one wouldn't.
pub fn Carrier.has_room(self) -> Bool {
  claim result
    == (@copies.size < match @kind {
      :buoy => 0
      :instrument => 10
      :submersible => 24
    })

  @copies.size < @kind.memory
}

// A last permit goes to whichever has met the buoy more recently. Sightings only decide between two
// that never have.
fn Carrier.is_closer_to_the_buoy(self, other: Carrier) -> Bool {
  if @met_buoy_at == 0 and other.met_buoy_at == 0 { return is_better(@sighting, other.sighting) }
  @met_buoy_at > other.met_buoy_at
}

// Carriers that stay together can't pass a last permit back and forth, or round in a circle.
pub proof fn last_permits_go_one_way(a: Carrier, b: Carrier, c: Carrier) {
  claim not (a.is_closer_to_the_buoy(b) and b.is_closer_to_the_buoy(a))
  claim if a.is_closer_to_the_buoy(b) and b.is_closer_to_the_buoy(c) { a.is_closer_to_the_buoy(c) }
}

// How many of its permits for a reading this carrier would hand to another. Only a submersible
// takes any, since an instrument keeps its memory for its own readings.
pub fn Carrier.offer(self, taker: Carrier, reading: ReadingId) -> Int {
  if taker.kind != :submersible or not taker.has_room() or taker.copies.has(reading) { return 0 }

  held = @permits(reading)
  if held == 1 and taker.is_closer_to_the_buoy(self) { 1 } else { held / 2 }
}

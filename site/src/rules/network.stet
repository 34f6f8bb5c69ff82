// Who holds which readings, and who has heard of their delivery. Other modules can only change a
// Network through these methods, so its claims hold whatever the rest of the world does.
import ./carrier {
  Carrier, CarrierId, Kind, ReadingId, Sighting, Spot, allowance, is_better, range, stride,
}
import ./laws

pub const buoy: CarrierId = 0

// `patch` is the part of the chart that it describes, and `delivery` its number in the buoy's log.
pub data Reading {
  patch: Int,
  source: CarrierId,
  taken_at: Int,
  delivery: Int? = none,
  retired: Int = 0,
}

pub type Network {
  pub readonly carriers: Map<CarrierId, Carrier>,
  pub readonly readings: Map<ReadingId, Reading> = Map(),
  pub readonly now: Int = 1,
  next_carrier: CarrierId = 1,
  next_reading: ReadingId = 1,
}
  // A reading's permits, held or retired, always total eight.
  claim every id, reading in @readings {
    @carriers.values().sum(carrier => carrier.copies.get(id) else 0) + reading.retired == 8
  }
  // No carrier exceeds its memory, or holds a copy that isn't counted above.
  claim every _, carrier in @carriers { carrier.copies.size <= carrier.kind.memory }
  claim every _, carrier in @carriers {
    every id, _ in carrier.copies { @readings.has(id) }
  }
  claim every id, reading in @readings { id < @next_reading and reading.retired >= 0 }
  claim every id, _ in @carriers { id < @next_carrier }
  // Nobody has heard of more deliveries than the buoy has logged.
  claim @carriers.has(buoy)
    and every _, carrier in @carriers { 0 <= carrier.heard <= @carriers[buoy].heard }
  // No reading is ever lost: until it's delivered, all eight of its permits are still held.
  claim every _, reading in @readings { reading.delivery is not none or reading.retired == 0 }
  // Only a submersible knows when another met the buoy, and nobody knows of a meeting yet to come.
  claim every _, carrier in @carriers {
    0 <= carrier.met_buoy_at <= @now
      and if carrier.sighting is some(sighting) {
        carrier.kind == :submersible and sighting.beat <= @now and sighting.hands >= 0
      }
  }
  // A carrier that's on its way out counts as never having met the buoy.
  claim every _, carrier in @carriers { not carrier.is_outbound or carrier.met_buoy_at == 0 }
  claim @now >= 1
  claim every method { laws.trades_divide_permits(old self, self) }
  claim every method { laws.trades_leave_places_free(old self, self) }
  claim every method { laws.readings_start_whole(old self, self) }
  claim every method { laws.permits_wait_for_word(old self, self) }
  claim every method { laws.word_travels_by_meeting(old self, self) }
  claim every method { laws.word_starts_at_the_buoy(old self, self) }
  claim every method { laws.the_log_counts_deliveries(old self, self) }
  claim every method { laws.buoy_meetings_are_real(old self, self) }
  claim every method { laws.setting_out_moves_nothing(old self, self) }
  claim every method { laws.sightings_travel_by_meeting(old self, self) }
  claim every method { laws.carriers_never_jump(old self, self) }
  claim every method { laws.newcomers_start_empty(old self, self) }
  claim every method { laws.carriers_leave_empty(old self, self) }
  claim every method { laws.kinds_are_fixed(old self, self) }

pub fn Network.new(buoy_at: Spot) -> Network {
  var carriers = Map<CarrierId, Carrier>()
  carriers[buoy] = Carrier { kind: :buoy, at: buoy_at }
  Network { carriers }
}

pub fn Network.are_in_range(self, a: CarrierId, b: CarrierId) -> Bool {
  claim result == (a != b and laws.are_near(@carriers[a], @carriers[b]))

  a != b and @carriers[a].at.is_within(range, @carriers[b].at)
}

pub fn Network.tick(edit self) { @now += 1 }

pub fn Network.join(edit self, kind: Kind, at: Spot) -> CarrierId {
  id = @next_carrier
  @next_carrier += 1
  @carriers[id] = Carrier { kind, at }
  id
}

// A carrier with a new order starts afresh, or one that's sent deep would gather last permits for
// good. It keeps everything else.
pub fn Network.begin_outbound_leg(edit self, id: CarrierId) {
  require id != buoy and @carriers.has(id)
  claim @carriers[id].is_outbound and @carriers[id].met_buoy_at == 0
  claim laws.nothing_has_moved(old self, self)
  claim every other, carrier in old @carriers { other == id or @carriers[other] == carrier }

  @carriers[id].met_buoy_at = 0
  @carriers[id].is_outbound = true
}

// From now on, its meetings with the buoy count.
pub fn Network.end_outbound_leg(edit self, id: CarrierId) {
  require @carriers.has(id)
  claim not @carriers[id].is_outbound

  @carriers[id].is_outbound = false
}

// Takes a carrier out of the water where it is, unless its copies would go with it.
pub fn Network.lift_out(edit self, id: CarrierId) -> Bool {
  require id != buoy and @carriers.has(id)
  claim result == ((old @carriers[id]).copies.size == 0)
  claim @carriers.has(id) != result
  claim if not result { identical(self, old self) }

  if @carriers[id].copies.size > 0 { return false }
  _ = @carriers.swap_remove(id)
  true
}

// A recalled carrier can only be hauled out at the buoy, and only once its memory is empty.
pub fn Network.leave(edit self, id: CarrierId) -> Bool {
  require @carriers.has(id)
  spec leaver = old @carriers[id]
  spec is_at_the_buoy = id != buoy and laws.are_near(leaver, old @carriers[buoy])
  claim result == (is_at_the_buoy and leaver.copies.size == 0)
  claim @carriers.has(id) != result

  @are_in_range(id, buoy) and @lift_out(id)
}

// Copies and word go wherever their carrier does, so a jump is a bug, and it panics here.
pub fn Network.move(edit self, id: CarrierId, to: Spot) {
  require id != buoy and @carriers.has(id)
  require @carriers[id].moved_at < @now and @carriers[id].at.is_within(stride, to)
  claim @carriers[id].at == to

  @carriers[id].at = to
  @carriers[id].moved_at = @now
}

// Takes a new reading, unless the carrier's memory is full.
pub fn Network.record(edit self, source: CarrierId, patch: Int) -> ReadingId? {
  require @carriers.has(source)
  claim (result is not none) == (old @carriers[source]).has_room()
  claim if result is some(id) {
    laws.held(self, source, id) == 8 and not (old @readings).has(id)
  }

  claim if result is some(id) {
    @readings[id].patch == patch and @readings[id].source == source
  }

  if not @carriers[source].has_room() { return none }
  id = @next_reading
  @next_reading += 1
  @readings[id] = Reading { patch, source, taken_at: @now }
  @carriers[source].copies[id] = allowance
  id
}

// A submersible keeps a place free for each instrument whose readings it holds none of, so that a
// crowd can't shut one out. Only a copy from a source that's new to it may take such a place.
fn Network.can_spare_a_place(self, holder: Carrier, source: CarrierId) -> Bool {
  proved require holder.kind == :submersible and every id, _ in holder.copies { @readings.has(id) }
  claim result
    == (not laws.holds_any_from(self, holder, source)
      or holder.copies.size + laws.places_kept(self, holder) < 24)

  sources = holder.copies.keys().map(id => @readings[id].source)
  prove every id: CarrierId { sources.has(id) == laws.holds_any_from(self, holder, id) }
  if not sources.has(source) { return true }
  kept = @carriers.keys().count(id => @carriers[id].kind == :instrument and not sources.has(id))
  holder.copies.size + kept < holder.kind.memory
}

// Hands over some of a reading's permits with a copy, and returns how many that was.
pub fn Network.hand_over(edit self, giver: CarrierId, taker: CarrierId, id: ReadingId) -> Int {
  require @carriers.has(giver) and @carriers.has(taker)
  spec from = old @carriers[giver]
  spec to = old @carriers[taker]
  spec had = laws.held(old self, giver, id)
  spec can_take = old @are_in_range(giver, taker)
    and to.kind == :submersible
    and to.has_room()
    and not to.copies.has(id)
    and laws.has_a_place_for(old self, to, id)

  // Permits are halved, and a last one only goes toward the buoy.
  claim if can_take and had > 1 { result == had / 2 }
  claim if can_take and had == 1 {
    result == (if laws.wins_last_permit(to, from) { 1 } else { 0 })
  }

  claim if not can_take { result == 0 }
  claim laws.held(self, giver, id) == had - result
  claim laws.held(self, taker, id) == laws.held(old self, taker, id) + result

  if not @are_in_range(giver, taker) { return 0 }
  given = @carriers[giver].offer(@carriers[taker], id)
  if given == 0 or not @can_spare_a_place(@carriers[taker], @readings[id].source) { return 0 }

  kept = @carriers[giver].permits(id) - given
  if kept == 0 {
    _ = @carriers[giver].copies.swap_remove(id)
  } else {
    @carriers[giver].copies[id] = kept
  }

  @carriers[taker].copies[id] = given
  given
}

// Enters a reading in the buoy's log. The courier keeps its copy until it hears of that.
pub fn Network.deliver(edit self, courier: CarrierId, id: ReadingId) -> Bool {
  require @carriers.has(courier) and @readings.has(id)
  spec has_arrived = old (@are_in_range(courier, buoy) and @carriers[courier].copies.has(id))
  claim result == (has_arrived and (old @readings[id]).delivery is none)
  claim if has_arrived { @readings[id].delivery is not none }

  if not @are_in_range(courier, buoy) or not @carriers[courier].copies.has(id) { return false }
  if @readings[id].delivery is not none { return false }
  @carriers[buoy].heard += 1
  @readings[id].delivery = @carriers[buoy].heard
  true
}

// Passes on word of deliveries, and returns whether any of it was new to the listener.
pub fn Network.tell(edit self, teller: CarrierId, listener: CarrierId) -> Bool {
  require @carriers.has(teller) and @carriers.has(listener)
  claim if old @are_in_range(teller, listener) {
    @carriers[listener].heard >= @carriers[teller].heard
  }

  if not @are_in_range(teller, listener) { return false }
  if @carriers[teller].heard <= @carriers[listener].heard { return false }
  @carriers[listener].heard = @carriers[teller].heard
  true
}

// Dates a meeting with the buoy, if the visitor is in range of it and isn't on its way out.
pub fn Network.meet_buoy(edit self, visitor: CarrierId) {
  require @carriers.has(visitor)
  spec counts = old (@are_in_range(visitor, buoy) and not @carriers[visitor].is_outbound)
  claim if counts { @carriers[visitor].met_buoy_at == @now }
  claim if counts and @carriers[visitor].kind == :submersible {
    @carriers[visitor].sighting == Sighting { beat: @now, hands: 0 }
  }

  if not @are_in_range(visitor, buoy) or @carriers[visitor].is_outbound { return }
  @carriers[visitor].met_buoy_at = @now
  if @carriers[visitor].kind == :submersible {
    @carriers[visitor].sighting = Sighting { beat: @now, hands: 0 }
  }
}

// Passes on the teller's sighting, through one more hand, to a submersible that has none as good.
pub fn Network.share_sighting(edit self, teller: CarrierId, listener: CarrierId) {
  require @carriers.has(teller) and @carriers.has(listener)
  spec can_hear = old (@are_in_range(teller, listener) and @carriers[listener].kind == :submersible)
  claim if can_hear and (old @carriers[teller]).sighting is some(told) {
    @carriers[listener].sighting is some(kept)
      and (kept.beat > told.beat or (kept.beat == told.beat and kept.hands <= told.hands + 1))
  }

  if not @are_in_range(teller, listener) or @carriers[listener].kind != :submersible { return }
  told = @carriers[teller].sighting else return
  heard = Sighting { beat: told.beat, hands: told.hands + 1 }
  if is_better(heard, @carriers[listener].sighting) { @carriers[listener].sighting = heard }
}

pub fn Network.has_word(self, holder: CarrierId, id: ReadingId) -> Bool {
  require @carriers.has(holder) and @readings.has(id)
  claim result == laws.has_word(@carriers[holder], @readings[id])

  @readings[id].delivery is some(number) and number <= @carriers[holder].heard
}

// Discards a copy and retires its permits, if its holder has word that it was delivered.
pub fn Network.discard(edit self, holder: CarrierId, id: ReadingId) -> Bool {
  require @carriers.has(holder) and @readings.has(id)
  claim if old @has_word(holder, id) { not @carriers[holder].copies.has(id) }

  if not @has_word(holder, id) { return false }
  permits = @carriers[holder].copies.swap_remove(id) else return false
  @readings[id].retired += permits
  true
}

// Closes the books on a reading once all of its permits are retired, so that they don't pile up.
pub fn Network.forget(edit self, id: ReadingId) {
  if @readings[id].retired == allowance { _ = @readings.swap_remove(id) }
}

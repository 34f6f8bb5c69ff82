// The Network's proofs end at its methods. Here an observer watches whole expeditions from outside,
// and keeps its own books from the events and from where the craft are seen. It uses none of the
// Network's helpers, and lists what each carrier has heard, where the Network keeps one number.
import shading { Vec2, vec2 }
import ../rules/carrier { CarrierId, ReadingId, Spot }
import ../rules/network { buoy }
import ./craft { Craft }
import ./expedition { Expedition }
import ./meetings { Event }
import ./opening
import ./stops { Stops }
import ./trench
import ./chart

data Entry {
  at: Vec2,
  memory: Int,
  permits: Map<ReadingId, Int> = Map(),
  word: Set<ReadingId> = Set(),
  met_buoy_at: Int = 0,
  sighting: Rank = no_sighting,
}

// The beat of a sighting, and minus the hands that it came through, so that a better one is
// greater.
type Rank = (Int, Int)

const no_sighting: Rank = (0, 0)

type Logbook {
  sea: Expedition = Expedition(),
  beat: Int = 1,
  carriers: Map<CarrierId, Entry> = Map(),
  patches: Map<ReadingId, Int> = Map(),
  sources: Map<ReadingId, CarrierId> = Map(),
  charted: Set<Int> = Set(),
  undoable: List<CarrierId> = [],
}

fn Logbook.new() -> Logbook {
  var book = Logbook {}
  book.carriers[buoy] = Entry { at: vec2(800, 34), memory: 0 }
  book
}

fn Logbook.drop(edit self, station: Vec2) {
  id = @sea.drop_instrument(station) else return
  @carriers[id] = Entry { at: @sea.place_of(id), memory: 10 }
  expect @carriers[id].at.y == 22
  @undoable.push(id)
}

fn Logbook.launch(edit self, center: Vec2) {
  id = @sea.launch(opening.oval(center, vec2(200, 90), 0)) else return
  @carriers[id] = Entry { at: @carriers[buoy].at, memory: 24 }
  @undoable.push(id)
}

// An order changes nothing in the books but the craft's meeting with the buoy.
fn Logbook.send(edit self, id: CarrierId, to: Vec2) {
  takes_orders = (@sea.craft(id)?.stage else :homeward) != :homeward
  @sea.give_loop(id, opening.oval(to, vec2(200, 90), 0))
  @sea.move_instrument(id, to)
  if takes_orders {
    @carriers[id].met_buoy_at = 0
    @undoable.clear()
  }

  for other, entry in @carriers {
    expect @sea.place_of(other) == entry.at
    expect @sea.network.carriers[other].met_buoy_at == entry.met_buoy_at
  }
}

fn Logbook.recall(edit self, id: CarrierId) {
  @sea.recall(id)
  @undoable.clear()
}

// The latest craft is gone at once, unless a copy would go with it before word had come.
fn Logbook.undo(edit self) {
  before = copy @sea
  expect @sea.can_undo() == not @undoable.is_empty()
  expect @sea.undo()?.id == @undoable.last()
  id = @undoable.pop() else {
    expect @sea == before
    return
  }

  word = copy @carriers[id].word
  @carriers[id].permits.retain((reading, _) => not word.has(reading))
  if @carriers[id].permits.is_empty() {
    _ = @carriers.swap_remove(id)
    expect @sea.craft(id) is none
  } else {
    expect @sea.craft(id)?.stage == :homeward and @sea.place_of(id) == @carriers[id].at
  }

  // A submersible no longer stops for a station or a loop that's gone.
  for craft in before.fleet.filter(other => other.id != id) {
    expect @sea.craft(craft.id)
        .map(kept => Craft { ..kept, stops: Stops { ..kept.stops, places: craft.stops.places } })
      == craft
  }

  @expect_same_books()
}

fn rounded(at: Vec2) -> Vec2 { vec2(at.x.round(), at.y.round()) }

fn Logbook.are_near(self, a: CarrierId, b: CarrierId) -> Bool {
  a != b and (rounded(@carriers[a].at) - rounded(@carriers[b].at)).length_squared() <= 80 * 80
}

fn Logbook.places_kept(self, holder: Entry) -> Int {
  aboard = holder.permits.keys().map(id => @sources[id])
  @carriers.count((other, entry) => entry.memory == 10 and not aboard.has(other))
}

// With the copy aboard, there's still a place for each instrument that the taker holds nothing of.
// A source that's new to it needn't wait for that.
fn Logbook.leaves_places_free(self, taker: Entry, id: ReadingId) -> Bool {
  is_new = taker.permits.all((held, _) => @sources[held] != @sources[id])
  is_new or 24 - (taker.permits.size + 1) >= @places_kept(taker)
}

// The permits that the rules would have one carrier hand to another.
fn Logbook.share(self, giver: CarrierId, taker: CarrierId, id: ReadingId) -> Int {
  (from, to) = (@carriers[giver], @carriers[taker])
  can_take = to.memory == 24 and to.permits.size < 24 and not to.permits.has(id)
  is_docked = @sea.craft(taker)?.is_home() else true
  if not can_take or is_docked or from.word.has(id) { return 0 }
  if not @leaves_places_free(to, id) { return 0 }
  if from.permits[id] > 1 { return from.permits[id] / 2 }
  if to.met_buoy_at > from.met_buoy_at { return 1 }
  if from.met_buoy_at == 0 and to.sighting > from.sighting { 1 } else { 0 }
}

fn Logbook.watch(edit self, seconds: Int) {
  for _ in 0..seconds * 8 {
    events = @sea.advance(0.125)
    @beat += 1
    @take_bearings()
    @pass_sightings_round()
    before = copy @carriers
    for event in events { @enter(event) }
    @expect_no_missed_meeting(before, events)
    @strike_off_those_hauled_out()
    @expect_same_books()
  }
}

fn Logbook.take_bearings(edit self) {
  for id in @carriers.keys() {
    at = @sea.place_of(id)
    expect (at - @carriers[id].at).length() <= 15.01 and trench.is_water(at)
    @carriers[id].at = at
    is_outbound = @sea.craft(id)?.stage == :outbound
    if @are_near(id, buoy) and not is_outbound {
      @carriers[id].met_buoy_at = @beat
      if @carriers[id].memory == 24 { @carriers[id].sighting = (@beat, 0) }
    }
  }
}

// What each carrier knows once every submersible has told its neighbors what it knew.
fn Logbook.retold(self, known: Map<CarrierId, Rank>) -> Map<CarrierId, Rank> {
  var after = copy known
  for teller, (beat, nearness) in known {
    if beat == 0 { continue }
    for listener, entry in @carriers {
      if entry.memory == 24
          and @are_near(teller, listener)
          and (beat, nearness - 1) > after[listener] {
        after[listener] = (beat, nearness - 1)
      }
    }
  }

  after
}

// On one beat a sighting goes at least one step, and at most as far as there are submersibles in
// range of each other. In between, it depends on who spoke first, so the Network's answer stands.
fn Logbook.pass_sightings_round(edit self) {
  least = @retold(Map.of(@carriers.keys(), id => (id, @carriers[id].sighting)))
  var most = copy least
  while @retold(most) != most { most = @retold(most) }
  for id in @carriers.keys() {
    carrier = @sea.network.carriers.get(id) else continue
    known = carrier.sighting.map(sighting => (sighting.beat, -sighting.hands)) else no_sighting
    expect least[id] <= known <= most[id]
    @carriers[id].sighting = known
  }
}

fn Logbook.enter(edit self, event: Event) {
  match event {
    :recorded(source, id, patch) => {
      expect @carriers[source].memory == 10 and not @patches.has(id)
      expect (chart.patches[patch] - @carriers[source].at).length() <= 150.01
      @patches[id] = patch
      @sources[id] = source
      @carriers[source].permits[id] = 8
    }
    :handed(giver, taker, id) => {
      given = @share(giver, taker, id)
      expect given > 0 and @are_near(giver, taker)
      @carriers[taker].permits[id] = given
      @carriers[giver].permits[id] -= given
      @carriers[giver].permits.retain((_, permits) => permits > 0)
    }
    :delivered(courier, id, patch) => {
      expect @are_near(courier, buoy) and @carriers[courier].permits.has(id)
      expect patch == @patches[id] and not @carriers[buoy].word.has(id)
      @carriers[buoy].word.add(id)
      @charted.add(patch)
    }
    :told(teller, listener) => {
      expect @are_near(teller, listener)
      for id in copy @carriers[teller].word { @carriers[listener].word.add(id) }
    }
    :discarded(holder, id) => {
      expect @carriers[holder].word.has(id)
      expect @carriers[holder].permits.swap_remove(id) is not none
    }
  }
}

// Two carriers in range share all their word, and only sit idle if there's nothing to pass on.
fn Logbook.expect_no_missed_meeting(self, before: Map<CarrierId, Entry>, events: [Event]) {
  busy = Set.of(events.flat_map(those_at_work))
  for a, giver in @carriers {
    for b, taker in @carriers {
      if not @are_near(a, b) { continue }
      for id in before[a].word { expect taker.word.has(id) }
      if busy.has(a) or busy.has(b) { continue }
      for id, _ in giver.permits {
        expect @share(a, b, id) == 0 and not giver.word.has(id)

        // Another courier may have delivered it on this beat.
        if b == buoy { expect taker.word.has(id) }
      }
    }
  }
}

fn those_at_work(event: Event) -> List<CarrierId> {
  match event {
    :handed(giver, taker, _) => [giver, taker]
    :delivered(holder, _, _) | :discarded(holder, _) => [holder]
    else => []
  }
}

fn Logbook.strike_off_those_hauled_out(edit self) {
  for id in @carriers.keys() {
    if id != buoy and @sea.craft(id) is none {
      expect @carriers[id].permits.is_empty()
      _ = @carriers.swap_remove(id)
    }
  }
}

fn Logbook.expect_same_books(self) {
  network = @sea.network
  expect network.now == @beat and network.carriers.size == @carriers.size
  expect network.carriers[buoy].heard == @carriers[buoy].word.size
  expect Set.of(@sea.chart.entries.keys()) == @charted
  var in_the_water = Set<ReadingId>()
  for id, entry in @carriers {
    carrier = network.carriers[id]
    expect vec2(F32(carrier.at.x), F32(carrier.at.y)) == rounded(entry.at)
    expect carrier.copies.size == entry.permits.size <= entry.memory
    expect carrier.heard == entry.word.size and carrier.met_buoy_at == entry.met_buoy_at
    for reading, permits in entry.permits {
      expect carrier.copies.get(reading) == permits
      in_the_water.add(reading)
    }
  }

  expect Set.of(network.readings.keys()) == in_the_water
}

// Once everyone has come home, no reading that was ever taken is missing.
fn Logbook.expect_all_delivered_on_recall(edit self) {
  for id in @carriers.keys() { @sea.recall(id) }
  @watch(45)
  expect @sea.fleet.is_empty()
  expect Set.of(@patches.keys()) == @carriers[buoy].word
}

type Order = drop(u8, u8) | launch(u8, u8) | send(u8, u8, u8) | recall(u8) | undo | wait

test "whatever the orders, an observer's books agree, and every reading comes home" (
  orders: [Order; 12],
) {
  set_time_limit(120s)
  var book = Logbook()
  book.drop(vec2(700, 250))
  book.launch(vec2(800, 150))
  for order in orders {
    match order {
      :drop(x, y) => book.drop(vec2(F32(x) * 7, F32(y) * 4))
      :launch(x, y) => book.launch(vec2(F32(x) * 6, F32(y) * 4))
      :send(id, x, y) => book.send(id % 5, vec2(F32(x) * 6, F32(y) * 4))
      :recall(id) => book.recall(id % 8)
      :undo => book.undo()
      :wait => book.watch(15)
    }

    book.watch(3)
  }

  book.expect_all_delivered_on_recall()
}

// The craft are close together, so that those taken back have been trading.
test "whenever craft are taken back, an observer's books agree, and every reading comes home" (
  slips: [(u8, u8, Bool); 5],
  pauses: [u8; 8],
) {
  set_time_limit(120s)
  var book = Logbook()
  book.drop(vec2(700, 250))
  book.launch(vec2(800, 150))
  for (x, y, is_drop) in slips {
    at = vec2(650 + F32(x), F32(y) * 1.5)
    if is_drop { book.drop(at) } else { book.launch(at) }
  }

  for pause in pauses {
    book.watch(pause % 8)
    book.undo()
  }

  book.expect_all_delivered_on_recall()
}

test "an observer's books agree for a full fleet, with more readings than it can carry" {
  set_time_limit(120s)
  var book = Logbook()
  for k in 0..16 {
    book.drop(vec2(F32(500 + k % 4 * 200), F32(150 + k / 4 * 220)))
  }

  for k in 0..12 {
    book.launch(vec2(F32(650 + k % 2 * 300), F32(110 + k / 2 * 140)))
  }

  book.watch(190)
  expect book.sea.fleet.size == 28
  expect book.carriers.any((_, entry) => entry.permits.size + book.places_kept(entry) == 24)
  expect book.carriers[buoy].word.size > 200
  book.expect_all_delivered_on_recall()
}

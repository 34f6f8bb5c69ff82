// The whole simulation: the fleet, what it carries, and the chart that it's filling in.
import shading { Vec2, vec2 }
import ../rules/carrier { CarrierId, Kind }
import ../rules/network { Network, buoy }
import ./chart { Chart }
import ./craft { Craft, Job }
import ./layout { Layout }
import ./meetings { Event, beat_seconds }
import ./outline { spot }
import ./path { Path }
import ./stops { Places }
import ./survey { Survey }
import ./trench

const beats_per_reading = 16

pub const most_instruments = 16

// There are as many submersibles as names.
pub const names: List<Text> = [
  "Minnow", "Pipit", "Limpet", "Sprat", "Winkle", "Guppy", "Cockle", "Dab", "Blenny", "Smelt",
  "Goby", "Krill",
]

// `undoable` lists the drops and launches that can still be taken back, with the latest last.
pub type Expedition {
  pub readonly network: Network,
  pub readonly fleet: List<Craft> = [],
  pub readonly layout: Layout = Layout {},
  pub readonly chart: Chart = Chart(),
  pub readonly time: F64 = 0.0,
  seconds_since_beat: F32 = 0,
  instruments_dropped: Int = 0,
  undoable: List<CarrierId> = [],
}

pub fn Expedition.new() -> Expedition { Expedition { network: Network(spot(trench.hydrophone)) } }

pub fn Expedition.count(self, kind: Kind) -> Int { @fleet.count(craft => craft.kind() == kind) }

pub fn Expedition.craft(self, id: CarrierId) -> read Craft? {
  @fleet.first_where(craft => craft.id == id)
}

// A craft that's no longer in the fleet was hauled out at the buoy.
pub fn Expedition.place_of(self, id: CarrierId) -> Vec2 { @craft(id)?.at else trench.hydrophone }

// ## Orders

// Drops an instrument from the surface, unless they're all in the water already.
pub fn Expedition.drop_instrument(edit self, near: Vec2) -> CarrierId? {
  if @count(:instrument) >= most_instruments { return none }
  station = trench.in_open_water(near)
  at = trench.in_open_water(vec2(station.x, 0))
  id = @network.join(:instrument, spot(at))
  @instruments_dropped += 1
  name = "Instrument {@instruments_dropped}"
  job = Job.survey(Survey { patches: @chart.plan_survey(station) })
  @fleet.push(Craft { id, name, job, at, course: path.between(at, station) })
  @undoable.push(id)
  @lay_out()
  id
}

// Launches a submersible from the buoy, unless they're all in the water already.
pub fn Expedition.launch(edit self, patrol: Path) -> CarrierId? {
  name = try names.first_where(spare => @fleet.all(craft => craft.name != spare))
  at = trench.hydrophone
  id = @network.join(:submersible, spot(at))
  @fleet.push(Craft { id, name, job: :patrol(patrol), at, course: path.between(at, patrol.at(0)) })
  @undoable.push(id)
  @lay_out()
  id
}

pub fn Expedition.give_loop(edit self, submersible: CarrierId, patrol: Path) {
  @send_out(submersible, :submersible, :patrol(patrol), patrol.at(0))
}

pub fn Expedition.move_instrument(edit self, instrument: CarrierId, near: Vec2) {
  @send_out(instrument, :instrument, :survey(Survey {}), trench.in_open_water(near))
}

// A recalled craft takes no order, and nor does one of the other kind.
fn Expedition.send_out(edit self, id: CarrierId, kind: Kind, job: Job, destination: Vec2) {
  for edit craft in @fleet {
    if craft.id == id and craft.kind() == kind and craft.stage != :homeward {
      craft.set_out(job, destination)
      @network.begin_outbound_leg(id)
      @undoable.clear()
    }
  }

  @lay_out()
}

pub fn Expedition.recall(edit self, id: CarrierId) {
  @send_home(id)
  @make_final()
}

// A craft can't just vanish with its copies, so it takes them to the buoy first.
fn Expedition.send_home(edit self, id: CarrierId) {
  for edit craft in @fleet {
    if craft.id == id { craft.recall() }
  }

  @lay_out()
}

// Nothing that's been done so far can be taken back.
pub fn Expedition.make_final(edit self) { @undoable.clear() }

pub fn Expedition.can_undo(self) -> Bool { not @undoable.is_empty() }

// It's the same craft in the same place, with the same loop or station.
spec fn has_the_same_plan(a: Craft, b: Craft) -> Bool {
  identical((a.id, a.at, a.stage, a.job, a.course), (b.id, b.at, b.stage, b.job, b.course))
}

// Takes back the latest drop or launch, and returns that craft as it was. It's lifted out where it
// is, unless it holds a copy that it has no word of. Then it's sent home.
pub fn Expedition.undo(edit self) -> Craft? {
  spec latest = (old @undoable).last()
  claim result?.id == latest
  claim identical(@chart, old @chart)
  claim every craft in @fleet { latest != craft.id or craft.stage == :homeward }
  claim every craft in old @fleet {
    latest == craft.id or any kept in @fleet { has_the_same_plan(craft, kept) }
  }

  id = try @undoable.pop()
  taken = copy (@craft(id) else panic("only a recall or an undo takes a craft away"))
  meetings.discard_all(edit @network, id)
  if @network.lift_out(id) {
    @fleet.retain(craft => craft.id != id)
    @lay_out()
  } else {
    @send_home(id)
  }

  taken
}

// The layout is slow to work out, and only an order or an undo changes it.
fn Expedition.lay_out(edit self) {
  @layout = layout.of_fleet(@fleet)
  places = stops.places_in(@layout)
  for edit craft in @fleet { craft.stops.places = places.get(craft.id) else Places {} }
}

// ## Time

// Lets some time pass, and returns what happened in it.
pub fn Expedition.advance(edit self, seconds: F32) -> List<Event> {
  var events = List<Event>(), left = seconds
  while left > 0 {
    step = min(left, beat_seconds)
    left -= step
    @time += step
    for edit craft in @fleet { craft.swim(step) }

    @seconds_since_beat += step
    if @seconds_since_beat >= beat_seconds {
      @seconds_since_beat -= beat_seconds
      events.append(@beat())
    }
  }

  events
}

fn Expedition.beat(edit self) -> List<Event> {
  @network.tick()
  for craft in @fleet {
    @network.move(craft.id, spot(craft.at))
    if craft.stage != :outbound { @network.end_outbound_leg(craft.id) }
  }

  var events = @take_readings()
  docked = @fleet.filter(craft => craft.is_home()).map(craft => craft.id)
  meetings.hold(edit @network, edit events, docked)
  for event in events { @respond_to(event) }
  for edit craft in @fleet { craft.count_a_beat(@network) }
  for id in docked {
    if @network.leave(id) { @fleet.retain(craft => craft.id != id) }
  }

  events
}

// An instrument whose memory is full waits, and skips nothing.
fn Expedition.take_readings(edit self) -> List<Event> {
  var events = List<Event>()
  for edit craft in @fleet {
    is_due = (@network.now + craft.id * 5) % beats_per_reading == 0
    if not is_due or not @network.carriers[craft.id].has_room() { continue }
    patch = craft.next_patch(@chart) else continue
    reading = @network.record(craft.id, patch) else panic("it had room")
    events.push(:recorded(craft.id, reading, patch))
  }

  events
}

fn Expedition.respond_to(edit self, event: Event) {
  if event is :handed(giver, taker, _) { @linger(giver, taker) }
  if event is :delivered(courier, _, patch) {
    @linger(courier, buoy)
    @chart.color_in(patch, @time)
  }
}

fn Expedition.linger(edit self, a: CarrierId, b: CarrierId) {
  for edit craft in @fleet {
    if craft.id == a or craft.id == b { craft.pace.note_a_trade() }
  }
}

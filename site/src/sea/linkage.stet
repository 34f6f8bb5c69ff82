// Which loops and stations lead to the buoy. This is for the viewer, and the Expedition never asks.
import ../rules/carrier { CarrierId, Kind, range }
import ./layout { Layout, Loop, buoy, firm_join, reaches_the_buoy }
import ./outline { Gap, Outline }
import ./trench

pub type State = linked | weak | cut_off

// `through` names the other loops on the way, from the craft up to the buoy. `nearest` names a
// loop, or is none for the buoy.
pub type Link =
  | linked(through: List<Text>)
  | weak(through: List<Text>)
  | cut_off(gap: Gap, nearest: Text?)

pub fn Link.state(self) -> State {
  match self {
    :linked(_) => :linked
    :weak(_) => :weak
    :cut_off(_, _) => :cut_off
  }
}

// `through` begins with the name of the loop that the route starts from.
data Route { start: Int, through: List<Text> }

// Each list has the shortest route from every loop that has one, with the shortest first.
pub type Linkage { loops: List<Loop>, firm_routes: List<Route>, routes: List<Route> }

// A loop that's about to be replaced can be left out.
pub fn Linkage.new(layout: Layout, without: CarrierId? = none) -> Linkage {
  loops = layout.loops.filter(patrol => patrol.id != without)
  (firm_routes, routes) = (routes_up(loops, firm_join), routes_up(loops, range))
  Linkage { loops, firm_routes, routes }
}

// Spreads out from the buoy, one join at a time.
fn routes_up(loops: [Loop], join: Int) -> List<Route> {
  var routes = List<Route>(), next = 0
  for start, patrol in loops {
    if patrol.reaches_the_buoy { routes.push(Route { start, through: [patrol.name] }) }
  }

  while next < routes.size {
    above = copy routes[next]
    next += 1
    for start, patrol in loops {
      if routes.any(route => route.start == start) { continue }
      if patrol.outline.is_within(join, loops[above.start].outline) {
        routes.push(Route { start, through: [patrol.name] + above.through })
      }
    }
  }

  routes
}

// The link of a loop or a station, whether or not it's in the fleet. One that is can't come out as
// linked through itself, since the next loop on its way has a shorter route.
pub fn Linkage.link(self, kind: Kind, shape: Outline) -> Link {
  if reaches_the_buoy(shape) { return :linked([]) }
  join = if kind == :submersible { firm_join } else { range }
  if @first_within(@firm_routes, join, shape) is some(through) { return :linked(through) }
  if @first_within(@routes, range, shape) is some(through) { return :weak(through) }

  var gap = shape.gap_to(buoy()), nearest: Text? = none
  for route in @routes {
    other = shape.gap_to(@loops[route.start].outline)
    if other.length() < gap.length() { (gap, nearest) = (other, @loops[route.start].name) }
  }

  :cut_off(gap, nearest)
}

fn Linkage.first_within(self, routes: [Route], distance: Int, shape: Outline) -> List<Text>? {
  routes.first_where(route => shape.is_within(distance, @loops[route.start].outline))?.through
}

// The link of each craft that hasn't been recalled.
pub fn links_of(layout: Layout) -> Map<CarrierId, Link> {
  linkage = Linkage(layout)
  var links = Map<CarrierId, Link>()
  for patrol in layout.loops {
    links[patrol.id] = linkage.link(:submersible, patrol.outline)
  }

  for station in layout.stations {
    links[station.id] = linkage.link(:instrument, outline.of_place(station.at))
  }

  links
}

pub fn Link.sentence(self) -> Text {
  match self {
    :linked(through) if through.is_empty() => "Linked directly."
    :linked(through) => "Linked through {through.join(", ")}."
    :weak(through) => "Weakly linked through {through.join(", ")}."
    :cut_off(gap, nearest) => {
      landmark = nearest.map(name => "{name}'s loop") else "the buoy"
      "Cut off, {trench.in_meters(gap.length()).with_commas()} m from {landmark}."
    }
  }
}

// The loops and stations that are in service, and where they lie. That's all that a submersible is
// told of the others. Links and routes are worked out from it in linkage.stet, for the viewer
// alone.
import shading { Vec2 }
import ../rules/carrier { CarrierId, range }
import ./craft { Craft }
import ./outline { Outline }
import ./path { Path }
import ./trench

// Two loops that are further apart than this, but still in range, only join weakly.
pub const firm_join = 40

pub data Loop { id: CarrierId, name: Text, patrol: Path, outline: Outline, reaches_the_buoy: Bool }
pub data Station { id: CarrierId, at: Vec2 }
pub data Layout { loops: List<Loop> = [], stations: List<Station> = [] }

// A loop or a station counts while its craft is on the way there, but not once that's recalled.
pub fn of_fleet(fleet: [Craft]) -> Layout {
  Layout {
    loops: fleet.filter_map(loop_of),
    stations: fleet.filter_map(craft => Station { id: craft.id, at: try craft.station() }),
  }
}

fn loop_of(craft: Craft) -> Loop? {
  :patrol(patrol) = craft.job else return none
  if craft.stage == :homeward { return none }
  shape = outline.of_loop(patrol)
  Loop {
    id: craft.id,
    name: craft.name,
    patrol,
    outline: shape,
    reaches_the_buoy: reaches_the_buoy(shape),
  }
}

pub fn buoy() -> Outline { outline.of_place(trench.hydrophone) }

pub fn reaches_the_buoy(shape: Outline) -> Bool { shape.is_within(range, buoy()) }

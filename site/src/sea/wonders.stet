// What there is to discover. A wonder makes the news when the patch nearest to it is charted.
import shading { Vec2, vec2 }
import ./chart { Chart }
import ./trench

// Those that have no y are on the floor.
pub table Wonder | x: F32 | y: F32? | headline: Str {
  sardines       | 545    | 105     | "Sardines wheel in the last of the light"
  whale          | 990    | 70      | "Sperm whale passes, declines to comment"
  siphonophore   | 190    | 95      | "One long animal proves to be thousands"
  jellies        | 1340   | 160     | "Jellyfish bloom off the east shelf"
  corals         | 365    | none    | "A garden grows without the sun"
  wreck          | 1285   | none    | "Overdue schooner found, 140 years late"
  squid          | 1010   | 440     | "Giant squid is real, and looking at us"
  angler         | 850    | 590     | "Friendly little light turns out to have teeth"
  tube_worms     | 595    | none    | "Worms with no mouths are thriving"
  whale_fall     | 1060   | none    | "Fallen whale feeds a town for decades"
  smokers        | 835    | none    | "Bottom reached, and it is boiling"
}

pub fn Wonder.place(self) -> Vec2 { vec2(@x, @y else trench.floor_at(@x)) }

const nearest_patches: List<Int> = Wonder.all.map(wonder => Chart().plan_survey(wonder.place())[0])

pub fn Wonder.found_at(self, charted: Chart) -> F64? {
  charted.entries.get(nearest_patches[Int(self)])?.first
}

// The latest comes first.
pub fn found(charted: Chart) -> List<Wonder> {
  Wonder.all
    .filter(wonder => wonder.found_at(charted) is not none)
    .sorted_by(wonder => -(wonder.found_at(charted) else 0.0))
}

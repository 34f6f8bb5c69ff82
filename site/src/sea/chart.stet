// The chart is a honeycomb of patches, each of which is gray until a reading of it is delivered.
import shading { Vec2, vec2 }
import ./trench

pub const patch_spacing: F32 = 48

// How far from its station an instrument can take readings.
pub const reach: F32 = 150

// The middle of each patch. A patch is known by its position in this list.
pub const patches: List<Vec2> = honeycomb()

fn honeycomb() -> List<Vec2> {
  var middles = List<Vec2>()
  for row in 0..22 {
    for column in 0..33 {
      at = vec2(F32(column) + F32(row % 2) / 2, F32(row) * 0.866) * patch_spacing + vec2(20, 16)
      if trench.is_water(at) { middles.push(at) }
    }
  }

  middles
}

// When the first and the latest readings of a patch were delivered, in seconds.
pub data Entry { first: F64, latest: F64 }

pub type Chart { pub readonly entries: Map<Int, Entry> = Map() }
  // A patch never goes back to gray.
  claim every method {
    every patch, _ in old @entries { @entries.has(patch) }
  }

pub fn Chart.new() -> Chart { Chart {} }

pub fn Chart.color_in(edit self, patch: Int, time: F64) {
  claim every other: Int {
    @entries.has(other) == (other == patch or (old @entries).has(other))
  }

  @entries.get_or_insert(patch, Entry { first: time, latest: time }).latest = time
}

pub fn Chart.percent(self) -> Int { @entries.size * 100 / patches.size }

// The patches that an instrument at this station should read: the gray ones first, from the
// nearest outward.
pub fn Chart.plan_survey(self, station: Vec2) -> List<Int> {
  var plan = List<Int>()
  for patch, at in patches {
    if (at - station).length() <= reach { plan.push(patch) }
  }

  plan.sorted_by(patch => (@entries.has(patch), (patches[patch] - station).length()))
}

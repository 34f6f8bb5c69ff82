// Each copy of a reading is a mote that swims after its carrier, with a spark for each permit.
// Motes only show what the Network holds, and have no say in it.
import math { tau }
import shading { Rgb, Vec2, direction, exp, random, saturate, sin, smoothstep, sqrt, vec2, white }
import ../rules/carrier { CarrierId, ReadingId }
import ../sea/chart
import ../sea/expedition { Expedition }
import ../sea/meetings { Event }
import ../sea/trench
import ./sketch { Sketch }
import ./vessels { gold }

const flash_seconds: F32 = 1.2

data Mote { at: Vec2, tail: Vec2 }

// A spark that flies from one place to another, where it spreads into a ring.
data Flash { from: Vec2, to: Vec2, radius: F32, color: Rgb, progress: F32 = 0 }

pub type Plankton { motes: Map<(CarrierId, ReadingId), Mote> = Map(), flashes: List<Flash> = [] }

pub fn Plankton.new() -> Plankton { Plankton {} }

pub fn Plankton.advance(edit self, sea: Expedition, events: [Event], seconds: F32) {
  for event in events { @show(event, sea) }
  for edit flash in @flashes { flash.progress += seconds / flash_seconds }
  @flashes.retain(flash => flash.progress < 1)

  var moved = Map<(CarrierId, ReadingId), Mote>()
  for holder, carrier in sea.network.carriers {
    center = sea.place_of(holder)
    for reading, _ in carrier.copies {
      goal = center + orbit(reading, F32(sea.time))
      mote = @motes.get((holder, reading)) else Mote { at: goal, tail: goal }
      at = goal.mix(mote.at, exp(-seconds * (2 + random(reading) * 3)))
      moved[(holder, reading)] = Mote { at, tail: at.mix(mote.tail, exp(-seconds * 5)) }
    }
  }

  @motes = moved
}

fn orbit(reading: ReadingId, time: F32) -> Vec2 {
  direction(F32(reading % 1000) * 2.4 + time * (0.25 + random(reading * 3) * 0.4))
    * (25 + random(reading * 7) * 22)
}

fn Plankton.show(edit self, event: Event, sea: Expedition) {
  match event {
    :recorded(source, reading, patch) => @release(source, reading, chart.patches[patch])
    :handed(giver, taker, reading) => @release(taker, reading, @place_of(giver, reading, sea))
    :delivered(courier, reading, patch) => {
      @flash(@place_of(courier, reading, sea), trench.hydrophone - vec2(0, 75), 70, gold * 0.7)
      @flash(chart.patches[patch], chart.patches[patch], 36, white)
    }
    :told(teller, listener) => @flash(sea.place_of(teller), sea.place_of(listener), 40, gold)
    :discarded(holder, reading) => {
      at = @place_of(holder, reading, sea)
      @flash(at, at - vec2(0, 12), 9, gold)
    }
  }
}

fn Plankton.release(edit self, holder: CarrierId, reading: ReadingId, at: Vec2) {
  @motes[(holder, reading)] = Mote { at, tail: at }
}

fn Plankton.flash(edit self, from: Vec2, to: Vec2, radius: F32, color: Rgb) {
  @flashes.push(Flash { from, to, radius, color })
}

pub fn Plankton.place_of(self, holder: CarrierId, reading: ReadingId, sea: Expedition) -> Vec2 {
  @motes.get((holder, reading))?.at else sea.place_of(holder)
}

// The copies of the followed reading are ringed.
pub fn Plankton.sketch(
  self,
  edit sketch: Sketch,
  sea: Expedition,
  followed: ReadingId?,
  time: F32,
) {
  sketch.place(Vec2.zero())
  for flash in @flashes { flash.sketch(edit sketch) }
  for (holder, reading), mote in @motes {
    color = vessels.glow_of(sea.network.readings[reading].source)
    mote.sketch(
      edit sketch,
      sea.network.carriers[holder].permits(reading),
      color,
      time + random(reading) * 9,
    )
    if followed == reading { sketch.ring(mote.at, 11, white) }
  }
}

fn Mote.sketch(self, edit sketch: Sketch, permits: Int, color: Rgb, phase: F32) {
  size = sqrt(F32(permits - 1)) * 1.7
  sketch.beam(@at, @tail, 5, 1.5, color * 0.5)
  sketch.glow(@at, 13 + size * 2, color * (0.45 + sin(phase * 2.5) * 0.15))
  for k in 0..permits {
    sketch.glow(@at + direction(F32(k) / F32(permits) * tau + phase) * size, 3.6, color * 2 + 0.6)
  }
}

fn Flash.sketch(self, edit sketch: Sketch) {
  head = @from.mix(@to, smoothstep(0, 0.35, @progress))
  tail = @from.mix(@to, smoothstep(0.08, 0.5, @progress))
  sketch.beam(head, tail, 9, 3, @color * (1 - @progress).powi(2) * 3)
  spread = saturate(@progress * 1.4 - 0.4)
  sketch.ring(@to, sqrt(spread) * @radius, @color * (1 - spread).powi(2))
}

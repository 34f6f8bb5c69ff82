import ../sea/opening
import ./sketch { glows, rings }

// An instrument, and a submersible that ferries its readings to the buoy.
type Stage { sea: Expedition, motes: Plankton = Plankton() }

fn Stage.new() -> Stage {
  var sea = Expedition()
  _ = sea.drop_instrument(vec2(800, 400))
  _ = sea.launch(opening.oval(vec2(800, 220), vec2(60, 170), 0))
  Stage { sea }
}

// Plays one beat, and stops just as its events begin to show.
fn Stage.play(edit self) -> List<Event> {
  @motes.advance(@sea, [], 0.125)
  events = @sea.advance(0.125)
  @motes.advance(@sea, events, 0)
  events
}

fn Stage.play_until(edit self, is_wanted: fn(Event) -> Bool) -> Event {
  for _ in 0..1000 {
    if @play().first_where(is_wanted) is some(event) { return event }
  }

  panic("it never happened")
}

fn Stage.sketch(self, followed: ReadingId? = none) -> Sketch {
  var sketch = Sketch()
  @motes.sketch(edit sketch, @sea, followed, 0)
  sketch
}

test "there's a mote for each copy, in its instrument's color, and a spark for each permit" {
  var stage = Stage()
  for _ in 0..60 * 8 {
    _ = stage.play()
    carriers = stage.sea.network.carriers.values()
    sparks = glows(stage.sketch()).filter(glow => glow.from_radius == 3.6)
    expect stage.motes.motes.size == carriers.sum(carrier => carrier.copies.size)
    expect sparks.size == carriers.sum(carrier => carrier.copies.values().sum())
    expect sparks.all(spark => spark.color == vessels.glow_of(1) * 2 + 0.6)
    expect stage.motes.flashes.all(flash => flash.progress < 1)
  }
}

test "a mote sets out from the patch that was read, and a new copy from the one that it copies" {
  var stage = Stage()
  for _ in 0..10 {
    :recorded(source, reading, patch) =
      stage.play_until(event => event is :recorded(_, _, _)) else panic("it was asked for")
    at = stage.motes.place_of(source, reading, stage.sea)
    expect (at - chart.patches[patch]).length() < 0.01
  }

  stage = Stage()
  :handed(giver, taker, reading) =
    stage.play_until(event => event is :handed(_, _, _)) else panic("it was asked for")
  copied = stage.motes.place_of(taker, reading, stage.sea)
  expect (copied - stage.motes.place_of(giver, reading, stage.sea)).length() < 0.01
}

test "the followed reading's copies are ringed in white, and no others" {
  var stage = Stage()
  :handed(giver, taker, reading) =
    stage.play_until(event => event is :handed(_, _, _)) else panic("it was asked for")
  expect rings(stage.sketch()).is_empty()
  ringed = rings(stage.sketch(followed: reading))
  expect ringed.map(ring => ring.from)
    == [giver, taker].map(holder => stage.motes.place_of(holder, reading, stage.sea))
  expect ringed.all(ring => ring.color == white)
}

test "a delivery flashes gold over the buoy and white on its patch, and a discard flashes gold" {
  var stage = Stage()
  :delivered(_, _, patch) =
    stage.play_until(event => event is :delivered(_, _, _)) else panic("it was asked for")
  :discarded(holder, _) =
    stage.play_until(event => event is :discarded(_, _)) else panic("it was asked for")
  retired_at = stage.motes.flashes.last()?.to else panic("it has just begun")
  for _ in 0..3 { _ = stage.play() }

  lit = rings(stage.sketch()).filter(ring => ring.color.r > 0.1 and ring.from_radius > 1)
  expect lit.any(ring => ring.from.y < 0 and ring.color.b < ring.color.r / 5)
  expect lit.any(ring => ring.from == chart.patches[patch] and ring.color.b == ring.color.r)
  expect lit.any(
    ring => ring.from == retired_at and ring.from_radius < 9 and ring.color.b < ring.color.r / 5
  )
}

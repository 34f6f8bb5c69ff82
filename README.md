# News From the Trench

This is a small simulation that you play with in a browser. Radio doesn't reach the bottom of the
sea, so an instrument's readings have to ride up to the buoy on whatever passes by. You place the
instruments and draw patrol loops for little submersibles, and each reading that arrives colors in a
patch of the gray chart. Eleven discoveries are hidden there, and you can't lose. It's for anyone
who loves the ocean, or likes to watch a message find its way through a network of chance meetings.

Each reading starts with eight copy permits, which carriers divide when they meet. Copies glow like
plankton, with a spark for each permit, and word of a delivery travels back down in gold.

## Make a first discovery

You need Stet, the language that it's written in, and a browser with WebGPU.

1. Run `stet run` in this folder, and open the address that it prints, in a window that's wider than
   it's tall. A small fleet is already at work.
2. Click the question mark that's furthest to the right. An instrument sinks to it, and the totals
   under the title say "1 cut off", since nothing passes by to fetch its readings.
3. Drag a straight line from the red buoy to that instrument, and let go. The buoy launches a
   submersible called Sprat to patrol the line, and "1 cut off" goes.
4. Wait half a minute. The water there takes on color, and the news says "Jellyfish bloom off the
   east shelf".

The other question marks are yours to chart. The Key button explains the permits, the gold and the
links.

## What's proved, and what's only tested

Stet's compiler proves that the books on the readings are kept honestly, whatever you do. A
reading's permits always total eight, carriers trade only in range and never exceed their memory,
and a copy is discarded only after word of its delivery has reached that carrier. If a rule below has
the mark **(proved)**, it's proved as far as that mark.

The proofs don't say that a reading ever reaches the buoy. They also go by what the bookkeeping is
told: where each craft is, whether it's on its way out, and which trades to try. Telling it those
things truly is only tested, and so is everything without that mark:

- An observer keeps its own books through generated orders and undos, and compares them on every
  beat. It checks that carriers in range do meet, that only delivered readings color the chart, that
  Undo takes back the right craft, and that recalling the whole fleet brings every reading home.
- Links are compared with a slow model. Generated fleets show that linked instruments keep being
  heard, that a recall ends however busy the buoy is, and that craft move smoothly.
- Page tests use the mouse, emulated fingers and the keys, in several sizes of window, and read the
  GPU's pixels. They know each discovery by its colors and place, but not its shape, and can only
  turn the wheel at the middle of the window.

`stet prove` checks the proofs, and `stet test` runs the tests, which takes about ten minutes.

## Limits

- A reload loses the whole expedition, and starts again from the opening fleet.
- It has only been run on Chromium's software GPU, so its frame rate on a real one isn't known.
- With a wide font, in a window about 761 to 800 pixels wide, the controls jump to a second row as
  "1 cut off" comes and goes.
- "Took back" notices cover buttons for a few seconds.
- Enter drops an instrument behind the inspector.
- Turning a phone on its side keeps the upright zoom.
- With the crosshair on the headlines, the page says how an instrument would be linked, though Enter
  does nothing there.

An instrument never goes ten minutes without a delivery if it's linked through one or two loops of
up to 50 km each, or through a chain of like ovals, about 1.2 km wide and 3 km tall. That's tested,
whatever the order and timing of the launches, but not proved. In 2,250 such fleets, played for two
hours each, the longest wait was 6 min 41 s.

No time is promised for other fleets. The longest wait measured was 8 min 31 s on a crowded loop
that barely reaches the buoy, and 9 min 35 s below five loops of about 40 km. Across a weak join it
was the whole two hours.

## The rules of the sea

There are 16 instruments and 12 submersibles. These are the *craft*, and with the buoy they're the
*carriers*. Range is 960 m, and rock doesn't block it. Range, links and gaps all go by places
rounded to 12 m. Times are the expedition's, whose clock beats eight times a second.

### Readings and memory

- An instrument reads the patches within 1,800 m of its station, gray ones first, over and over. It
  reads nothing on its way there, and waits while it's full.
- A charted patch stays charted, and charting one charts no other **(proved)**. Old ones fade a
  little.
- A reading's permits, held or retired, always total eight, and all start at the instrument that
  took it. None is retired before the reading is delivered, and a retired one never comes back
  **(proved)**.
- An instrument never holds more than 10 copies, nor a submersible more than 24, and no copy is
  pushed out for another **(proved)**.
- A copy's *source* is the instrument that took the reading, whoever hands it over. A submersible
  with room has a *place* for a copy from a source that it holds nothing from, even one that has
  been hauled out. It has a place for any other copy only if that leaves one free for each
  instrument in the water that it holds nothing from **(proved)**. So one that's dropped later may
  have to wait.

### Trades

- Permits change hands only between two carriers in range. Only a submersible takes them, and only
  if it has a place and no copy of that reading **(proved)**.
- When a reading is offered to such a submersible, it gets half of the giver's permits. It gets a
  last permit just when it has met the buoy more recently than the giver. Any meeting beats none,
  and if neither has met the buoy, the better sighting wins. In a tie, the permit stays
  **(proved)**.
- A last permit can't go back and forth, or round in a circle, while those carriers' sightings and
  meetings with the buoy stay the same **(proved)**.

### Meeting the buoy

- A meeting with the buoy counts only within range, and a craft that's on its way out counts as
  never having met it **(proved)**. The way out lasts from a launch, a drop or a new order until the
  craft arrives or is recalled.
- A *sighting* is a submersible's latest news of when any submersible met the buoy. Any beats none,
  a later one is better, and so is an equally late one that came through fewer hands. It's only
  replaced by a better one, from its own meeting or from a submersible in range, and instruments
  have none **(proved)**. Submersibles in range always share theirs. It isn't word of a delivery.

### Word of delivery

- A reading is delivered only once, by a copy within range of the buoy. The count of deliveries goes
  up by one for each, and never otherwise **(proved)**.
- Word of a delivery starts at the buoy, and passes only between carriers in range **(proved)**.
- A carrier discards a copy only after word has reached it. Until then, it keeps every permit that
  it doesn't hand on **(proved)**.

### Coming and going

- A new craft has no copies, no word and no sighting **(proved)**.
- Starting a craft on its way out again changes no carrier's place, copies, permits, word or
  sighting **(proved)**. It keeps its name, and trades as it goes. It can be recalled or given
  another order on the way.
- A recalled craft takes no order. A recalled submersible takes copies on its way up, but none once
  it has docked at the buoy.
- A craft leaves the water only when it's empty, and that changes no reading and no other carrier.
  To end a recall, it also has to be within range of the buoy **(proved)**.
- The buoy never moves **(proved)**. A craft moves at most 384 m on a beat, which is checked on
  every move, so a jump panics. It stays in the water, and goes no faster than 1,440 m a second.

### Pace and stops

- A submersible slows to 30% of its pace while it trades, or to half on a loop of over 30 km.
- It changes its pace after each minute without a trade, so that two whose loops touch don't keep
  missing each other. However busy it is, it also does so each minute while its sighting is two
  minutes old or more. With no sighting, it goes by the age of the expedition.
- Where its loop only grazes the range of the buoy or a station, it stops for four beats.
- If its loop doesn't reach the buoy, and its sighting could be 90 seconds old by its next lap, it
  waits where another loop joins its own. It goes on three seconds after the other submersible has
  come in range. Nobody waits at a weak join.
- If a loop that joins its own reaches the buoy, it waits only for that one, or the shortest such.
  Otherwise it tries each join in turn, and gives up after two minutes if it has another. Before
  each loop of over 10 km, it tries all the shorter ones again.

### Links

Links are worked out for the viewer. A submersible knows where the loops and stations beside its own
lie, and which of those loops reach the buoy, but no carrier is told its link or route.

- Links go by each loop and station, even while its craft is on the way there. A recalled craft has
  neither.
- A loop reaches the buoy or a station if it passes within range, and a station that close reaches
  the buoy itself. Two loops join within 480 m, and join weakly within 960 m. Nothing is linked
  through an instrument.
- A craft is *linked* if these lead to the buoy, *weakly linked* if that takes a weak join, and
  otherwise *cut off*. While no craft is changing place, a linked instrument keeps being heard,
  within the limits above, and nothing that a cut-off one newly reads is delivered.
- A loop or a station's ring is solid if it's linked, dashed if it's weakly linked and dotted if
  it's cut off, and those last two mark the craft's name with ≈ or ×. The totals count the
  instruments that are cut off.
- A craft's panel names as few loops as give its state, or else the gap to the nearest of the buoy
  and the loops that aren't cut off. Every gap is drawn in red, the picked craft's boldly.

## The rules of the page

### Taps and drags

- A tap on the water drops an instrument. One on the rock or the sky drops it in the water above or
  below.
- A tap on a craft, or anywhere on its name, picks that craft, even where the name covers another.
  Its panel shows its memory and its link, and lets you follow a copy, give an order or recall it.
- A tap on the panel of headlines does nothing, whatever is behind it. Drags, pinches and the wheel
  go through to the chart.
- A drag draws a loop, even from a name, and the buoy launches a submersible to patrol it.
- While a loop is drawn or an instrument aimed, the page says how it would be linked. One tap or
  drag does one thing, and it's the thing that the page showed. A tap never presses anything that
  comes under the finger, and the next one works at once.
- The aim is on what's under the pointer now, however the view has changed. If the view moves during
  a drag, the loop runs on to there.
- Escape abandons a tap or a drag, and the rest of it does nothing.

### The keyboard and the view

- Tab to the chart, and aim its crosshair with W, A, S and D. Enter taps there. Space lays each
  corner of a loop, and then Enter finishes it or Escape abandons it.
- During a tap or a drag, the crosshair doesn't appear and its keys do nothing. A mouse that moves
  over the chart takes the aim from it, unless a loop is half laid.
- Zoom with the wheel, a pinch or the buttons, and pan with two fingers, a Shift-drag or the arrow
  keys. The button beside the zoom buttons hides the panels, and picking a craft brings them back.

### New orders

- After "New loop" or "Move", the next loop or tap is that craft's order, even a tap on a name or a
  craft. Meanwhile nothing is launched, dropped or picked.
- "Cancel", Escape, a recall or closing the panel ends the wait, and following a copy closes the
  panel. Hiding the panels doesn't end it, since the order may be for the water behind them.
- A loop that's half drawn when a wait begins or ends is abandoned.
- A moved instrument's old readings keep their patches.

### Undo

- Undo, Ctrl+Z or Cmd+Z takes back the latest drop or launch, and then the one before, even while
  paused. It never takes back the opening fleet, a recall, a new order, or anything that came before
  one. What was refused doesn't count.
- The craft discards the copies that it has word of. If that leaves it empty, it's lifted out where
  it is, and is free at once. Otherwise it goes home as a recalled craft does, and the page says so.
  Either way its links change at once, and earlier drops and launches can still be taken back.
- The craft that's taken back is gone or on its way home. Every other keeps its place and its loop
  or station, and the chart is left alone **(proved)**.
- That craft's panel closes. Another craft's panel and wait stay.
- A submersible's name is used again, and an instrument's number isn't.
- Holding the keys down takes back only one craft, since there's no redo. They do nothing while the
  Key is open.

### Names and the inspector

- No two submersibles have the same color, and no two names overlap. A name is moved only past those
  that are in its way, and never into the window if its craft is outside.
- If the page chose the reading that the inspector follows, it chooses another after a minute in
  which none of its permits has moved. It prefers one that was taken or has moved in the last
  minute.

## The code

In site/src, rules/ has the proved bookkeeping, sea/ the simulation, picture/ the drawing, and page/
the controls. Start with rules/network.stet and sea/expedition.stet. Why a submersible stops is in
sea/stops.stet, and what a tap or a drag does is in page/aim.stet.

No other module can write to a `Network`. Its eight permits and its limits on memory hold of any
Network, and its laws hold for each method, even one that's added later. They wouldn't cover a plain
function in network.stet, or code that replaced a whole Network or Chart, and there's none today.
Nothing is proved about arithmetic with fractions.

The laws, the observer in sea/logbook.tests and the slow model in sea/linkage.tests look like copies
of the code that they check. Keep them apart from it, so that one slip can't change both. What the
other tests share is in page/helpers.tests and sea/helpers.tests.

The page uses Stet's look, icons, toasts, dialog, gestures, shortcuts and zoom buttons. It leaves
out the `Zoomable` frame, where a drag pans instead of drawing, and the shortcuts' help sheet, since
a line of hints covers less of the chart. The few rows of permits are a diagram, so they don't use
extra/data_table. Names and "Would be linked" follow places on the chart, so they aren't tooltips.

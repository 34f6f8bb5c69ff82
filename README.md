# News From the Trench

Radio doesn't reach the bottom of the sea, so readings ride up on whatever passes by. Each one
starts with eight copy permits, which carriers divide when they meet. Copies glow like plankton,
with a spark for each permit. When one reaches the buoy, it colors in a patch of the gray chart,
and word of its delivery travels back down in gold, from carrier to carrier.

- **Tap** the water to drop an instrument.
- **Drag** to draw a loop, and the buoy launches a submersible to patrol it. A loop needn't reach
  the buoy, if a chain of loops that join links it to one that does. Escape abandons the drag.
- **Tap a craft** or its name to see its memory and its link, follow one of its readings, give it a
  new loop or station, or recall it to the buoy.
- **Undo**, Ctrl+Z or Cmd+Z takes back the latest drop or launch.
- **Key** explains the permits, the gold and the three states of a link.
- Chart the question marks. Each of eleven discoveries makes the news.
- Zoom with the wheel or a pinch, and pan with two fingers, a Shift-drag or the arrow keys.
- Hide the panels with the button beside the zoom buttons. Picking a craft brings them back.
- With a keyboard, Tab to the chart, and aim its crosshair with W, A, S and D. Enter taps there.
  Space lays each corner of a loop, and then Enter launches it or Escape abandons it.

It's written in Stet, and needs a browser with WebGPU.

    stet run      # serves the page
    stet prove    # proves the rules
    stet test     # runs the tests

## Limits

An expedition doesn't outlast its page. A reload loses every instrument, loop and discovery, and
starts again from the opening fleet.

An instrument never goes ten minutes without a delivery if it's linked through one or two loops of
up to 50 km each, or through a chain of like ovals, about 1.2 km wide and 3 km tall. That holds
whatever the order and timing of the launches, and is tested but not proved. No time is promised for
a weak join, a crowded loop that barely reaches the buoy, or a longer chain of very long loops.

These waits between deliveries were measured in the expedition's time, over two hours of each fleet.

| Fleet | Fleets tried | Longest wait | Promised |
|-|-:|-|-|
| Two loops of up to 50 km | 1,000 | 5 min 24 s | yes |
| The same, with up to 10 more loops and 16 instruments | 100 | 5 min 58 s | yes |
| Two long loops, with 12 instruments crowding the upper one | 50 | 6 min 41 s | yes |
| A winding chain of 3 to 12 like ovals | 1,000 | 5 min 21 s | yes |
| Three ovals, with up to 9 long dead ends joined on | 100 | 5 min 31 s | yes |
| Two ovals that join weakly, 600 m apart | 100 | 77 min | no |
| Two long loops 600 m apart, or two ovals 960 m apart | 140 | all of the two hours | no |
| 16 instruments on a long loop that barely reaches the buoy | 40 | 8 min 31 s | no |
| A chain of three long zigzags | 100 | 4 min 53 s | no |
| A chain of five loops of about 40 km | 100 | 9 min 35 s | no |

## Links

Links go by each loop and station, even while its craft is on the way there. A recalled craft has
neither. They're worked out for the viewer, and no carrier learns anything from them.

- A loop reaches the buoy or a station if it passes within 960 m, and a station that close reaches
  the buoy itself. Two loops join within 480 m, and join weakly within 960 m. Nothing is linked
  through an instrument.
- A craft is *linked* if these lead to the buoy, *weakly linked* if that takes a weak join, and
  otherwise *cut off*. While no craft is changing place, a linked instrument keeps being heard,
  within the limits above, and nothing that a cut-off one newly reads is delivered.
- A craft's panel names as few loops as give its state, or else the gap to the nearest of the buoy
  and the loops that aren't cut off. The chart draws each state and each gap, and the totals count
  the instruments that are cut off.
- While a loop is drawn or an instrument aimed, the page says which state it would have. That's of
  the place that's under the pointer now, however the view has changed.

## Taps, drags and names

- One tap or drag on the chart does one thing, and it's the thing that the page showed. A tap never
  presses anything that comes under the finger, and the next one works at once.
- Escape during a tap or a drag abandons it, and the rest of it does nothing. The crosshair doesn't
  appear, and its keys do nothing, until the pointer is lifted.
- If the view moves during a tap, the tap is on what's under the pointer then. If it moves during a
  drag, the loop runs on to there.
- A mouse that moves over the chart takes the aim from the crosshair, unless a loop is half laid.
- A name is moved only past those that are in its way. If its craft is outside the window, it's
  never moved to a place inside.

## New orders

- After "New loop" or "Move", the next loop or tap is that craft's order. Meanwhile nothing is
  launched, dropped or picked. "Cancel", Escape, closing the panel or a recall ends the wait.
- The craft swims there with its name, copies, word and sighting, and trades as it goes. It can be
  recalled or given another order on the way. A recalled craft takes none.
- As after a launch, it counts as never having met the buoy, and no meeting counts until it arrives
  or is recalled.
- A moved instrument reads nothing on the way, and then reads around its new station, gray patches
  first. Its old readings keep their patches.

## Undo

- It takes back the latest drop or launch, and then the one before, even while paused. It never
  takes back the opening fleet, a recall, a new order, or anything that came before one. What was
  refused doesn't count. With nothing to take back, the button and the keys do nothing.
- The craft discards the copies that it has word of. If that leaves it empty, it's lifted out where
  it is, and is free at once. Otherwise it loses its loop or station at once, and goes home as a
  recalled craft does, since Undo may not destroy a copy. The page says so, and earlier drops and
  launches can still be taken back.
- Every other craft stays where it is, with its loop or station, and no patch goes back to gray.
  What the page says and draws of links is true at once.
- The craft's panel closes, which ends a wait for its order. Another craft's panel and wait stay.
- A submersible's name is used again, and an instrument's number isn't.
- Holding the keys down takes back only one craft, since there's no redo. They do nothing while the
  key to the chart is open.

## The rules

A *carrier* is the buoy, an instrument or a submersible. The `Network` in site/src/rules keeps the
books on them, and no other module can write to it. These rules are **proved** of it.

Permits and memory:

- A reading's permits, held or retired, always total eight. All eight start at the instrument that
  took it. None is retired before the reading is delivered, and a retired one never comes back.
- No carrier holds more copies than its memory has room for, and no copy is pushed out for another.
- A submersible with room has a place for a copy from an instrument that it holds nothing from. It
  has one for any other copy only if that leaves a place free for each such instrument in the water.

Trades:

- Permits change hands only between two carriers in range.
- When a reading is offered to a submersible that has a place and no copy of it, that submersible
  gets half of the giver's permits. It gets a last permit only if it has met the buoy more recently
  than the giver, and then it always does. If neither has met the buoy, the better sighting decides.
- A last permit can't go back and forth, or round in a circle, while those carriers' sightings and
  meetings with the buoy stay the same.

Word of delivery:

- A reading is delivered only once, by a copy within range of the buoy. The count of deliveries goes
  up by one for each, and never otherwise.
- Word of a delivery starts at the buoy, and passes only between carriers in range.
- A carrier discards a copy only after word has reached it. Until then, it keeps every permit that
  it doesn't hand on.

Meeting the buoy:

- A meeting with the buoy counts only within range. A craft that's on its way out to a loop or
  station counts as never having met it, even as it passes by.
- A *sighting* is a submersible's latest news of when any submersible met the buoy. It's only ever
  replaced by a better one, from its own meeting with the buoy or from a submersible in range. A
  later one is better, and so is an equally late one that came through fewer hands.

Coming and going:

- A new craft has no copies, no word and no sighting. Starting one on its way out again changes no
  carrier's place, copies, permits, word or sighting.
- A craft leaves the water only when it's empty, and that changes no reading and no other carrier.
  To end a recall, it also has to be within range of the buoy.
- The buoy never moves, and a craft moves at most 384 m on each beat of the clock. That limit is
  **checked on every move**, and a jump panics. It's proved that no move gets round the check.

Two more things are **proved** outside the Network:

- A charted patch stays charted, and charting one patch charts no other.
- Undo leaves the chart alone. The craft that it takes back is gone or on its way home, and every
  other keeps its place and its loop or station.

**Where the proofs stop.** They don't say that a reading ever reaches the buoy. They go by what the
Network is told: where each craft is, whether it's on its way out, and which trades to try. Telling
it those things truly is only tested, as is all that the page shows.

For programmers: the eight permits and the limits on memory hold of any Network. The rules about
change hold for each of its methods, even one that's added later. They wouldn't cover a plain
function in network.stet, or code that replaced a whole Network or Chart, and there's none today.
Nothing is proved about arithmetic with fractions.

These are **only tested**:

- Craft never jump, even by less than 384 m. They stay in the water, and go no faster than 1,440 m
  a second. The tests watch them frame by frame, on generated loops and through new orders and
  recalls.
- The clock beats eight times a second, the Network is told where each craft really is and when its
  way out begins and ends, an order tells it nothing else, carriers in range do meet, only delivered
  readings color the chart, and a recall of the whole fleet brings every reading home. In
  sea/logbook.tests, an observer keeps its own books and compares them on every beat.
- Undo takes back the right craft, lifts it out unless it holds a copy without word, and loses no
  reading. The same observer checks that, with craft taken back at generated moments.
- Each craft's state, route and gap. In sea/linkage.tests they're compared with a slow model.
- A linked instrument keeps being heard, in any order of launch, in any crowd and after new orders,
  and a cut-off one delivers nothing new. In sea/silence_in_fleets.tests, no linked one goes ten minutes without
  a delivery in generated chains, branching fleets and busy pairs, or at the very edge of range.
  In sea/silence_on_like_loops.tests, nor does one below generated long loops or like ovals. No bound is proved.
- Two loops that touch relay a reading, even if their laps take the same time, and a recall ends
  however busy the buoy is. Both are tried on generated fleets.
- The picture. Plain tests look at what's sketched and shaded, and page tests read the GPU's
  pixels. Both look for each of the eleven discoveries by its colors and place, but not its shape.
- The panels, and the controls: taps, drags, the wheel, a pinch, the keys and the buttons. A test
  can only turn the wheel at the middle of the window. The keys are compared with a pointer, and the
  panels are measured in six sizes of window. Taps on names are aimed where the browser drew them.
  A finger's tap is compared with a mouse's click, by Chromium's touch emulation.

It has only been run on Chromium's software GPU, so its frame rate on a real one isn't known.

## Where the brief was silent

- Only a submersible takes copies, and only of readings that it doesn't hold. In a tie, a last
  permit stays where it is.
- A meeting with the buoy counts once a craft has reached its loop or station, or has been recalled.
  Being launched doesn't, and nor does passing the buoy on the way out.
- Range goes by places rounded to 12 m, and so do links and gaps. Where a loop only grazes the range
  of the buoy or a station, its submersible stops there for four beats, so as not to slip by.
- A loop or a station's ring is solid if it's linked, dashed if it's weakly linked and dotted if
  it's cut off, and names are marked ≈ or ×. Every gap is drawn in red, the picked craft's boldly.
- Following one of a craft's copies closes its panel, and so ends a wait for its order. Hiding the
  panels doesn't, since the order may be for the water behind them. A loop that's half drawn when a
  wait begins or ends is abandoned.
- Submersibles in range tell each other their *sighting*: the latest time at which, so far as they
  know, any submersible met the buoy, and through how many hands that has come. Each keeps the
  better one, which is the later, or for equal times the one through fewer hands. Any beats none.
  Instruments neither keep nor pass one, and it isn't word of a delivery.
- For a last permit, a carrier that has met the buoy beats one that never has. Between two that
  never have, the better sighting wins.
- An instrument has room for 10 copies, and a submersible for 24. Nothing is ever pushed out, so a
  full instrument waits, and a submersible that's cut off keeps its copies until it's met or
  recalled.
- A submersible keeps one place free for each instrument in the water whose readings it holds none
  of. A copy's source is the instrument that took the reading, whoever hands it over. A source
  that's new to it only needs room, even if that instrument has since been hauled out. An instrument
  that's dropped later waits for a place to come free.
- A submersible changes its pace after each minute without a trade, so that two whose loops touch
  don't keep missing each other. However busy it is, it also does so each minute while its sighting
  is two minutes old or more. With none, it goes by the age of the expedition.
- A submersible whose loop doesn't reach the buoy also waits where another loop joins its own, if
  its sighting could be 90 seconds old by its next lap. It goes on three seconds after the other has
  come in range. Nobody waits at a weak join.
- If a loop that joins its own reaches the buoy, it waits only for that one, or the shortest such.
  Otherwise it tries each join in turn, and gives up after two minutes if it has another. Before
  each loop of over 10 km, it tries all the shorter ones again. It knows where those loops lie, as
  it does the stations that it grazes, but isn't told its state or route.
- A submersible slows to 30% of its pace while it trades, or to half on a loop of over 30 km.
- A recalled submersible takes copies on its way up, but none once it has docked at the buoy.
- Range is 960 m, and rock doesn't block it. An instrument reads the patches within 1,800 m, over
  and over. Old patches fade a little, but never go back to gray.
- There are 16 instruments and 12 submersibles. No two submersibles have the same color, and no two
  names overlap.
- If the page chose the reading that the inspector follows, it chooses another after a minute in
  which none of its permits has moved. That's a minute of the expedition's time. It prefers a
  reading that was taken or has moved in the last minute.
- A tap anywhere on a name counts as a tap on that craft, even where it covers another, so it never
  drops an instrument. A drag from there draws a loop. After "Move", the instrument goes to the
  place that was tapped, whether that's on a name, a craft or open water.
- A tap on the rock or the sky drops an instrument in the water above or below. One anywhere on the
  panel of headlines does nothing, by pointer or by Enter, even if a craft or a name is behind it.
  Drags, pinches and the wheel go through to the chart.

## The code

In site/src, rules/ has the proved rules, sea/ the simulation, picture/ the drawing, and page/ the
controls. Start with rules/network.stet and sea/expedition.stet. Links are in sea/linkage.stet,
and the places where submersibles wait are in sea/stops.stet.

The page uses Stet's look, icons, toasts, dialog, gestures, shortcuts and zoom buttons. It leaves
out the `Zoomable` frame, where a drag pans instead of drawing, and the shortcuts' help sheet, since
a line of hints covers less of the chart. The few rows of permits are a diagram, so they don't use
extra/data_table. Names and "Would be linked" follow places on the chart, so they aren't tooltips.

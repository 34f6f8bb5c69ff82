# Reviews

Five of the six bugs below have since been mended. Undo's jump on an upright tablet is still open.

## 2027-01-09, after Undo and taps on names

Three bugs, none of them in SPEC.md's rules on permits, memory or word. Each was seen on the page,
in Chromium. Places on the chart are in its units of 12 m, and places in a window are in pixels.

### Bugs, worst first

**1. A linked instrument goes unheard for hours when two long loops are about the same length.**

- Input: recall the opening fleet, let it get home, and pause. Drag a zigzag through (830, 40),
  (540, 90), (1120, 90), (1120, 120), (540, 120), (540, 150), (1120, 150), (1120, 180), (540, 180),
  (540, 210), (1120, 210) and (830, 260). Drag the same shape 210 lower, so that the two touch.
  Drop an instrument to (830, 500), and play.
- Right answer: its readings arrive within minutes, since a lap takes about one. README.md says that
  a linked instrument keeps being heard, and that two loops that touch relay a reading even if
  their laps take the same time.
- Seen: its panel says "Linked through Pipit, Minnow.", but after an hour of the expedition's time
  nothing has been delivered, and the totals still end "10 on the way". With the same orders given
  straight to an `Expedition`, the first delivery came after 2 h 54 min. It took 50 minutes with the
  lower loop 1% shorter, and 5 minutes with it 7% shorter. A chain of three equal zigzags took over
  seven hours. Two plain ovals, centered on (500, 100) and (1200, 100) with radii of 340 and 70,
  took up to 14 minutes to relay from (1550, 100), depending on the time between their launches.

**2. On an upright tablet, Undo jumps away, and a second press in the same place drops an
instrument.**

- Input: open the page at 768 × 1024, and pause. Tap (720, 420), which drops Instrument 5, cut off.
  Tap "Undo" twice without moving the finger.
- Right answer: the button stays where it is, and the second tap does nothing, as it does on a phone.
  Undo is meant to be pressed again and again, and to mend stray drops.
- Seen: the drop moves the button from (620, 11) to (272, 71), along with the other controls. The
  first tap takes back Instrument 5, and the button jumps back. The second drops Instrument 6, and
  each further tap drops another. The button jumps at widths of 761, 768, 780 and 800, and not at
  750 or 810.

**3. The name of a craft that's out of the window is drawn in the window, far from its craft.**

- Input: open the page at 1280 × 800, and pause. Tap (1100, 230) twice, play for three seconds,
  pause, and press "Zoom in" once. Instruments 5 and 6 are now out of the window, to the right.
- Right answer: both names are out of the window with their craft, and a tap on the open water at
  (891, 102) drops an instrument.
- Seen: "5" is at (1560, 102), but "× 6" is at (891, 102), some 670 pixels or 5.7 km from its craft.
  It marks a cut-off instrument where there's none, just below the linked Instrument 4. A tap there
  picks Instrument 6, and drops nothing.
- It happens with the opening fleet too. At 360 × 640, pause and press "Zoom in" once: "Pipit" is
  drawn over empty water at (23, 278), while Pipit is well off the left edge.

### For the owner to decide

README.md names each of these gaps.

- **While the world runs, Undo is mostly a recall.** I dropped an instrument on the question mark at
  (1340, 160), where it was cut off, and pressed Undo four seconds later. It stayed in the water for
  over four seconds more, delivered its readings, and put "Jellyfish bloom off the east shelf" in
  the news. So a slip that was taken back still colored the chart and gave away a discovery. The
  ticket asks for the craft to be lifted out where it is, and SPEC.md forbids discarding its copies.
- **"Linked" promises no time.** Apart from bug 1, 2 of 1,882 linked instruments in random fleets
  went over ten minutes without a delivery, in an hour's play. The longer wait was 10 min 41 s.
- **A reload loses the whole expedition,** and nothing on the page warns of that.

### What else was tried, and held

- 150 sessions of 120 random drops, launches, new orders, recalls and Undos, with uneven frames.
  Permits totaled eight, no memory overflowed, no craft left the water, and nothing panicked.
  Recalling the fleet then delivered every reading that had been taken.
- A full fleet on huge scribbled loops, all of it then taken back, and a grid of stations over the
  whole chart, each of which had something to read.
- Pressing Undo too often on phones and at 1280 × 800, Ctrl+Z with the Key open, a lost GPU, and a
  hundred random steps on the page.

Frame rate on a real GPU wasn't tried.

## 2027-01-09, a second look: fingers, mixed input and load

Three more bugs, all in the controls, and none in SPEC.md's rules. Each was seen on the built page,
in Chromium, with its touch emulation for fingers. Places are in the window's pixels.

### Bugs, worst first

**1. One tap of a finger on a craft can recall it, and that can't be undone.**

- Input: open the page on a touch screen at 667 × 375, and press "Hide the panels". Tap (455, 210),
  which drops Instrument 5. Wait eight seconds, and tap it once, in the same place. A test's tab
  shows it too, with `add_touch_screen`, `finger_down` and `finger_up`.
- Right answer: its panel opens and nothing else happens, as with a mouse. README.md says that a tap
  on a craft shows its memory and its link.
- Seen: the panel opens under the finger, and the same tap presses its "Recall". It says "Taking its
  copies home to the buoy.", the station is gone, and "Undo" can no longer be pressed. With both
  taps at (400, 215), it presses "Move" instead, and the page waits for a new station.
- It happens upright, and with the opening fleet. At 390 × 750, pause, zoom in twice, hide the
  panels, pan until the name "3" is at (290, 659), and tap it. Instrument 3 is recalled.
- It happens with the panels showing. At 750 × 390, pause, zoom in three times, pan until "Limpet"
  is at (572, 196), just above the inspector, and tap it. Limpet is recalled.

**2. Escape makes a loop that's being dragged vanish, but letting go still launches it.**

- Input: open the page at 1280 × 800, and pause. Drag the mouse through (850, 200), (980, 200),
  (980, 320) and (850, 320). The page says "Would be cut off". Press Escape, and then let go.
- Right answer: either the loop is abandoned, as one laid by keys or drawn after "New loop" is, or
  it stays in sight with its true state. README.md says that the page gives that while it's drawn.
- Seen: at Escape the loop disappears, as if abandoned. The crosshair appears in the middle of the
  window, and the page says "Would be linked" there. Letting go launches Sprat, cut off.

**3. After a pan by the arrow keys, the page says how the wrong place would be linked.**

- Input: open the page at 1280 × 800, pause, zoom in twice, and click "Limpet". Rest the mouse at
  (800, 250), press the right arrow ten times, and click without moving the mouse.
- Right answer: before the click, "Would be cut off" is above the pointer. README.md says that the
  page gives the state that an aimed instrument would have.
- Seen: it still says "Would be linked", and those words have slid to the left edge of the window.
  The click drops an instrument that's cut off.

### For the owner to decide

- **The page's messages cover its buttons.** One "Took back…" hides the zoom buttons and "Hide the
  panels" for five seconds, on a phone too. At 1280 × 800, two of them hide a craft's "Recall". A
  message stays while the mouse rests on it, so pointing at "Zoom in" and waiting doesn't clear it.
- **A loop that barely reaches the buoy is "Linked", but delivers about one reading a lap.** With 16
  instruments on one such oval, one went unheard for 12 min 42 s. With the oval 170 m higher, the
  longest wait was 74 s. A weak join at the edge of range delivered three readings in three hours.
  Both come from driving an `Expedition` directly, and README.md promises no time for either.
- **Enter drops an instrument behind the inspector,** if the crosshair is over it. A pointer can't,
  and on the headlines neither can.
- **Turning a phone on its side keeps the upright zoom,** which puts the buoy out of the window.

### What else was tried, and held

- Ctrl+Z after the focused button has gone, with a capital Z, and on a Russian layout. Closing the
  Key during a wait, by Escape or by a tap outside it. Drags that end on the inspector or outside
  the window, a right click whose release is lost, and a pinch with both fingers on one spot.
- The opening fleet at 30 to 240 frames a second, at 1× and 8×, which all delivered at about the
  same rate. After twelve hours it still did, and no readings had piled up.
- A full fleet at 8×, crowded at the buoy or cut off. The script took 5 to 10 ms for a usual frame,
  without the GPU's drawing. A very long drag does slow down: round a small circle, each move took
  about 25 ms in the first 16 turns, and about 200 ms by the 95th.

A real phone, a real GPU and browsers other than Chromium weren't tried.

# News From the Trench

Radio doesn't reach the bottom of the sea, so readings ride up on whatever passes by. Each one
starts with eight copy permits, which carriers divide when they meet. Copies glow like plankton,
with a spark for each permit. When one reaches the buoy, it colors in a patch of the gray chart,
and word of its delivery travels back down in gold, from carrier to carrier.

- **Tap** the water to drop an instrument.
- **Drag** to draw a loop, and the buoy launches a submersible to patrol it. A loop needn't reach
  the buoy, if it touches another that does.
- **Tap a craft** to see its memory, follow one of its readings, or recall it to the buoy.
- Chart the question marks. Each of eleven discoveries makes the news.
- Zoom with the wheel or a pinch, and pan with two fingers, a Shift-drag or the arrow keys.

It's written in Stet, and needs a browser with WebGPU.

    stet run      # serves the page
    stet prove    # proves the rules
    stet test     # runs the tests

## The rules

These are **proved** of the `Network` in site/src/rules, which no other code can write to:

- A reading's permits, held or retired, always total eight. None is retired before it's delivered.
- No carrier holds more copies than its memory has room for.
- Apart from a new reading's eight, whatever permits a carrier gains, one in range of it has lost.
- A trade hands half of the giver's permits to a submersible that has room and no copy. A last
  permit goes to it just when it has met the buoy more recently, which only counts within range.
- A carrier keeps each copy until it has word of the delivery, unless it hands the copy on whole.
- Word starts only when a copy is within range of the buoy, and passes only between carriers that
  are in range of each other.

These are **only tested**: that the Network is told where each craft really is; that meetings are
held, so that readings do get through; that craft stay in the water; the chart; and what the page
draws and says. Of the discoveries' pictures, only the squid's is tested.

## Where the brief was silent

- Only a submersible takes copies, and only of readings that it doesn't hold. In a tie, a last
  permit stays where it is. Being launched counts as meeting the buoy, and so does sinking past it.
- An instrument has room for 10 copies, and a submersible for 24. Nothing is ever pushed out, so a
  full instrument waits, and a submersible that's cut off stays full until it's met or recalled.
- Range is 960 m, and rock doesn't block it. An instrument reads the patches within 1,800 m, over
  and over. Old patches fade a little, but never go back to gray.
- There are 16 instruments and 12 submersibles. Nothing is saved when the page is closed.

## The code

In site/src, rules/ has the proved rules, sea/ the simulation, picture/ the drawing, and page/ the
controls. Start with rules/network.stet and sea/expedition.stet.

The page uses Stet's look, icons, toasts, gestures and zoom buttons. It leaves out the `Zoomable`
frame, where a drag pans instead of drawing, and widgets/shortcuts, since its only keys are those
of extra/gestures. The few rows of permits are a diagram, so they don't use extra/data_table.

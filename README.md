# A Candle Burning Down

A layered candle, cut in half so that you can watch it burn. The flame melts a pool, the wick drinks
from it, and what spills freezes on its way down. A thin wick digs a tunnel and may drown in it, and
a thick one breaches the wall.

- **Design it.** Start from one of eight shapes, build and carve it by hand, dye its layers, and set
  up to five wicks. Going back to the design throws away the burning candle, and keeps its mold.
- **Burn it.** Set a draft or blow on it, to lean the flame and build drips on one side. Relight it
  or melt it with a match, dribble more wax from a ladle, and pause or hurry the clock.

It needs a browser that has WebGPU.

    stet run      # serves it at http://127.0.0.1:8080
    stet test
    stet prove

## Its rules

These are proved, in site/src/rules/wax.stet and wick.stet:

- Solid, liquid and burned wax always add up to what was poured, color by color. Wax that has soaked
  into a wick is counted, and so is wax from the ladle.
- No cell is ever overfilled, and only liquid wax burns.
- A flame's fuel in each step is exactly the wax that its wick burns, which is a fixed share of what
  has climbed into that wick. No more climbs in a step than its thickness allows.
- A wick burns if, and only if, it has been lit and is neither submerged nor starved. One that's
  out burns nothing. Measuring how much of a wick stands clear of the wax is only tested.

These are only tested:

- A wick does draw from its pool, and its flame's height follows its fuel.
- Heat spreads, wax melts and sets, pools level out and mix, and loose pieces fall.
- Every ready-made shape catches with every wick, and a taper burns down to the tray and starves.
- On the pillar, a thin wick tunnels and drowns, a thick one spills, and drips build downwind.
- The picture shows the layers, wick, flame, drops and smoke where they should be, and the table adds up.

Heat isn't conserved exactly. The rates were chosen to be good to watch, so a candle lasts minutes,
and won't predict a real one. The shaders have only been run on a software GPU.

## The code

In site/src, rules/ is the simulation, which runs on the CPU: start at candle.stet. picture/ draws
it: start at scene.stet. studio.stet applies the person's tools, and the other files are the page.

The page uses Stet's look, tabs and data table. It leaves out tooltips, since each tool's hint is always
in view, toasts, since each wick's state is too, and shortcuts, since there are so few commands.

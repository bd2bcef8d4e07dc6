# A Candle Burning Down

This is a web page for a candle maker who wants to try out shapes, wicks and colored waxes before pouring
anything real. You design a layered candle, and then watch it burn, cut in half. The flame melts a pool,
the wick drinks from it, and what spills freezes on its way down. A thin wick digs a tunnel and may drown
in it, while a thick one breaches the wall. The page reports on each burn, so that you can compare them.

Its rates were chosen to be good to watch. A candle lasts minutes, and won't predict a real one.

## Compare three wicks

You need Stet, and a browser that has WebGPU. Start the page from this folder:

    stet run

1. Open http://127.0.0.1:8080. On a first visit, the Pillar is already alight on the **Burn** tab.
2. Drag the **Draft** slider all the way left, so that it says "100% to the left".
3. Go to the **Design** tab, and click **Twist**.
4. Go to the **Trials** tab, and click **Try all three wicks**.

The page burns the Twist three times, out of sight, and logs each burn as it ends. The newest is at the top:

| Wicks           | Draft            | Burn time | Burned | Spilled | Left | Deepest tunnel |
|-----------------|------------------|----------:|-------:|--------:|-----:|---------------:|
| Thick, starved  | 100% to the left |      6:57 |    95% |      5% |   0% |           6 mm |
| Medium, starved | 100% to the left |     11:27 |    93% |      5% |   2% |           0 mm |
| Thin, drowned   | 100% to the left |      4:44 |    15% |      0% |  85% |          26 mm |

The thin wick dug a tunnel and drowned, leaving most of the wax. The other two burned until they ran out of
it, and the medium one lasted longest. To watch one, click **Use this design** in its row, and go to Burn.

## The three tabs

- In **Design**, you start from one of eight shapes, build and carve its *mold* by hand, dye its layers, and
  set up to five wicks of any sizes. "Pour and light" makes a candle from it. The *first match* then lights
  each wick by itself.
- In **Burn**, you can set a draft or blow on the candle, relight it or melt it with the Match, dribble more
  wax from the Ladle, and move wax with the Spoon. You can pause or hurry the clock. A report gives the
  burn's figures, and a table shows where each color's wax is.
- In **Trials**, a log lists past burns, and brings back the design of any of them. "Try all three wicks"
  runs a *wick test*, which burns the design with thin, medium and thick wicks while you carry on.

To use a tool by keyboard, tab to the picture, aim with the arrow keys and hold Space. Among the tabs, Home
and End go between Design and Trials without passing Burn, which would pour a changed mold.

## What may surprise you

These are all meant. None of them is proved, and only some are tested.

- Only the design and the log outlast a reload. A wick test doesn't, and a candle that's still burning is
  dropped without being logged.
- Undo keeps 1,000 changes, and goes back no farther than the last reload, or the last change from another
  browser tab. So if you click a shape and then reload, a hand-made mold is gone, unless it's in the log.
- Delete in the log has no Undo.
- A saved design that can't be read is replaced by the Pillar, and the page doesn't say so.
- Layers are spread over the mold as it is when you choose them. So if it was empty, choose them again once
  it's built, or it may all be one color.
- A press outlasts a change of tab. If you hold the pointer down and go to Design by keyboard, moving it
  builds on the mold.
- Wax that only falls can count as Spilled, as when a top that was cut off drops into the cut.
- A wide shaft isn't reported as a tunnel, while drips that stand up beside a flame can be.
- The Ladle pours nothing over the tray's rim, and the page doesn't say when it's adding no wax.
- On the largest candles, 8× may run slower than that.

## What's proved, and what's only tested

Each of the rules below is listed as one or the other. A **proved** rule holds for every mold, whatever is
done to the candle. One that's **only tested** has held for the examples that were tried, and those don't pin
down every detail, such as how fast a tip chars or how far a breath reaches.

The proofs cover the simulation, and not the page around it. So it's only tested that the page hands your
mold and your pointer to the simulation, and that the picture, the figures and the log show what comes back.
The proofs also say nothing about a step that panics: indexes and sums that aren't proved safe are checked as
the page runs.

To check them yourself, run `stet prove`, which takes about a minute, and `stet test`, which takes about twenty.

## Its rules

A *cell* is 1 mm² of the cutaway, and wax is *firm* in a cell that's at least half full of solid wax. A *step*
is a sixtieth of a second of the candle's time.

### The design

Proved:

- A mold is never more than 120 mm tall, and a saved one that's taller is refused.
- A mold's wicks always run from left to right, and so do a new candle's. An older saved mold keeps its
  shape, layers and wicks as it's put in that order.
- A touch of the Wick tool never pulls out any wick but the nearest.

Only tested:

- The tools make the mold that you drew, and the Wick tool does pull out the wick that you touch.
- Dye colors the whole layer at its height, even where there's no wax. So a touch in the empty air is a
  change that's saved and can be undone, and it colors whatever is built there later.
- Each change can be undone and redone. The browser saves the design, and its tabs share it.
- The order in which wicks were set changes neither the mold nor its reports. They're lit and listed from
  the left, in every saved design and logged trial too.

### Pouring and pausing

Proved:

- A new candle is just what its mold holds, cell by cell and color by color, all of it solid. It has the
  mold's wicks, unlit.
- Two molds count as the same candle if, and only if, they have the same wicks, and the same wax of the same
  color in every cell.
- A pause changes nothing in the candle or its report, whatever is done meanwhile, and a mold stops filling
  during one.

Only tested:

- The candle waits, as in a pause, while you look at the design or the trials.
- "Pour and light" always replaces it. Going to Burn after Design, or after "Use this design", replaces it
  only if the mold no longer counts as the same candle. Molds that do count as the same give the same report.

### The wax

Proved:

- Solid, liquid and burned wax always add up to what was poured, color by color. That counts what has soaked
  into a wick, what came from the ladle, and what's in the spoon.
- The table has a row for each color that was poured. Each row adds up, and each figure is right to within
  1 mm².
- No cell is ever overfilled, and only liquid wax burns.
- After a pour, wax is added only while the ladle is held, in the chosen color. The ladle adds only what fits
  in the cell at its spout, so it adds none where that's full, as it is under the pool's surface.
- Once all the wax has set, and none of it is falling, there's none in the air: it's all joined to the tray
  by firm wax.

Only tested:

- Heat spreads, wax melts and sets, and pools level out and mix. Warmth never runs away, though heat isn't
  conserved exactly. The tray's ends hold the wax in.
- A drip clings to a wall, and creeps back to it under a ledge, on the left as on the right.
- Set wax is held up by the tray, or by sharing a side with firm wax that's held. All other set wax falls,
  and does come to rest. Wax that isn't firm holds nothing up, and packs together as it lands. A film that's
  on a wall or under a ledge is held, and stays there.
- A burned-out Pillar keeps its drips, and a narrow candle leaves only its stub and what's on the tray.

### Wicks and flames

Proved:

- A wick's *foot* is the top of the wax that it stands in. For a wick that's out, that's the highest wax on
  it, apart from falling drops, which have air in the 3 mm under them.
- A burning wick keeps to its own pool. Its foot follows the pool down, and never rises across more than 2 mm
  of air in a step. So wax that's parted from the pool by more air than that, whether it's falling past the
  tip or hanging on the wick, doesn't drown the flame, lift it or feed it.
- A wick takes only liquid, from the cells around its foot, and no more in a step than its thickness allows.
  Nothing else puts wax in it or takes any out.
- It's *submerged* when less than a hundredth of its usual length stands above its foot, and a flame that's
  submerged drowns. It's *starved* when it holds too little for the smallest flame.
- A lit wick that isn't submerged does take some wax, if there's more than a trace at its foot and it has
  room.
- A wick burns if, and only if, it was burning or has a match at its tip, and is neither submerged nor
  starved. So none relights itself.
- The first match lasts two seconds for each wick, and waits while you use the Match. After that, only your
  match lights one.
- A flame's fuel in each step is a fixed share of the wax that's in its wick, and no other wax burns. Each
  burning wick has one flame, whose height depends on that fuel alone, and more fuel makes it taller.

Only tested:

- A match has to be within 9 mm of a tip. The first match does reach each wick, and every ready-made shape
  catches with every wick.
- A wick with plenty to drink takes enough for a full flame, which dwindles as the tip nears the wax. A taper
  burns down to the tray and starves, and a thick wick spills the Pillar's pool.
- With generated molds and tools, no flame lives deep in its pool or outgrows its wick.
- A flame throws heat in proportion to its fuel, and the same anywhere on the tray.
- The wick's own heat melts wax that sets on it close above the pool. So a flame that bores down the Spruce or
  the Taper isn't shut in by the wax that follows it.
- A flame goes on through a hole or a cut in its path, and five wicks burn together beside the match.

### Walls and tunnels

A flame's *wall* is the firm wax that's within 16 mm to one side of it. It counts from the pool up to its
first *break* of more than 2 mm, where there's no such wax at any distance in reach. So a wall may step in or
out. A *tunnel* is as deep as the lower of its two walls.

Proved:

- A tip burns away only if it's longer than usual, or its tunnel is at least 24 mm deep.

Only tested:

- A tunnel that deep does char the tip, at a fixed rate that only a larger flame outruns. That's how a thin
  wick drowns in the Pillar. A single tall wall doesn't char it, and nor does an arch overhead.
- A flame that runs down the edge of the Pillar or the Hourglass reports under 20 mm of tunnel.

### The draft and blowing

Only tested:

- A draft gusts around the slider's setting. It leans the flames, and builds drips downwind, in mixed colors.
- Blowing leans each flame away from the hand, wherever the wicks stand, and spills wax on that far side. It's
  harder the farther the hand is to one side, up to 36 mm. The slider's draft adds to that, so a strong one
  may win.
- Drops, smoke and the air that cools the wax go the same way as the flame of the nearest wick.
- During a pause a flame still leans, but that's only for show.

### The spoon

Proved:

- It never holds more than 20 mm², and none of that sets. A new pour empties it.
- It gains wax only while it's held, and loses wax only while it isn't, at no more than 36 mm² in a second of
  the candle's time.
- It takes only liquid, from the cells in reach, and nothing from a wick. It goes short only if it's full or
  that liquid runs out, and it changes nothing if there's none.
- If there's no room where it tips, as in the pool or in solid wax, the wax comes out at the nearest place
  that has some. None is held back unless every cell is full.
- An empty spoon that isn't held plays no part in a step.

Only tested:

- It reaches the cells whose centers are within 5 mm of the hand, and takes the nearest first. That can
  starve a small flame.
- It fills at its full rate, and tips at that rate however slowly it filled. Its wax comes out as hot as the
  ladle's, and sets on the tray or as a drip.
- It tips where it's let go, or at the nearest edge if that's beyond the tray or high above it. If it's let go
  in a pause, it tips there once the candle goes on.
- Choosing another tool or tab lets go of it. It goes on tipping while another tool is used, but stops if it's
  held again, and keeps what it has left.
- Its wax keeps its colors, and counts as Liquid in the table, and as Left in the report.

### Trials

Each pour that has wax and a wick is a *trial*. Its time starts once its mold is full, and the draft that's
set then is the one that it began in.

Proved:

- Burn time counts just the steps in which any wick burns.
- Deepest tunnel is the deepest that any burning wick has stood in, in whole millimeters.
- Burned, Spilled and Left add up to 100, and each is within 1 of where the wax is. They're missing only if
  there's no wax. Spilled wax is in any cell that the mold didn't fill, even a hole that was carved inside it.
- A trial is *by hand* for good once a tool is held, or the draft is different, at any step of its time.
- It ends at the first step in which no wick burns and the first match is done, even if none ever caught. It
  keeps that step's report until it's relit and ends again.
- It can be *stopped* if, and only if, it has had a flame and isn't over.
- Two trials that are alike are still alike after one step in the same draft with no tool held, at any speed.

Only tested:

- Those proofs are about the record that a trial keeps. They rely on its being given each step just once, with
  the right draft and whether the first match is done.
- Two whole trials of one design in one draft have exactly the same report, unless one is by hand or stopped.
  Gusts and the first match go by the candle's time, so that holds at 1×, 3× and 8×, with pauses, and in a
  wick test.

### The log and the wick test

Only tested:

- A trial is logged when it ends, or as stopped if a new pour stops it. The log keeps the latest 20, and the
  browser's tabs share it.
- A relit trial brings its entry up to date when it next ends or is stopped. The entry keeps its place, and
  one that was deleted or pushed out doesn't come back.
- An entry brings back its design exactly. One from an older release keeps its figures, and how each wick
  ended.
- The log is stored apart from the design, and can't take its room. If it can't be saved, the page says so.
- A wick test logs each burn, and stops on Cancel. It stops a burn after 30 minutes of the candle's time,
  which is tested with a shorter limit, since no design that was tried lasts that long.
- Reading the log or running a wick test never changes the design or the candle. So going from Burn to Trials
  and back pours nothing, even if another browser tab has changed the design.

### The hand and the picture

Only tested:

- Each tool acts where you hold it and at its full rate, by pointer or keyboard. A quick stroke does what a
  slow one does, and a second finger changes nothing.
- The picture shows the layers, wicks, flames, tools, drops, smoke and light where they should be, and how
  full the spoon is, in its mixed color. It comes back after the GPU is lost.
- A slope is drawn smooth, and a straight one straight, whichever way it faces. Only the outermost millimeter
  of wax is ever drawn differently for that. Upright sides, corners and drips are drawn as they are, and so is
  a lone ledge, or a wall that's under 3 mm thick. The drips that were tried are up to 7 mm long.

These tests read chosen pixels, so they don't judge the picture's beauty. The shaders have only been run on a
software GPU.

## The code

It's all in site/src.

- rules/ is the simulation, which runs on the CPU. Start at candle.stet.
- picture/ draws it. Start at scene.stet.
- studio.stet applies the person's tools to a candle, and unseen.stet runs a studio as Wasm for the wick test.
- The other files are the page. Start at app.stet.
- tests/ has the tests of the studio and the page, in a file for each subject. What they share is in
  page_helpers.tests and studio_helpers.tests there, and in rules/helpers.tests. A test of just one module
  is beside that module.

The project's saved/ folder records the layouts of a saved design and a log entry, so run `stet accept` after
changing either. rules/old_layouts.stet has the older ones.

The page uses Stet's look, tabs, data table and undo. It leaves out tooltips, since each tool's hint is always
in view, and toasts, since each wick's state and the wick test's progress are too. It leaves out shortcuts,
since there are so few commands, and that part doesn't follow a key that's held.

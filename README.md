# A Candle Burning Down

A layered candle, cut in half so that you can watch it burn. The flame melts a pool, the wick drinks
from it, and what spills freezes on its way down. A thin wick digs a tunnel and may drown in it, and
a thick one breaches the wall.

- **Design it.** Start from one of eight shapes, build and carve it by hand, dye its layers, and set
  up to five wicks of any sizes. The browser saves the design, and its tabs share it. Undo goes back
  as far as the last reload, or the last change from another tab.
- **Burn it.** Set a draft or blow on it, to lean the flame and build drips on one side. Relight it
  or melt it with a match, dribble more wax from a ladle, spoon some out of the pool to drip it
  elsewhere, and pause or hurry the clock. The candle waits while you look at the design or the trials.
  "Pour and light" replaces it, and so does the Burn tab if you've changed the mold.
- **Compare burns.** The Burn tab reports the burn time, where the wax went and the deepest tunnel.
  The Trials tab logs the latest 20 burns, and brings back the design of any of them. "Try all three
  wicks" burns the design unseen with thin, medium and thick wicks, while you carry on.

To use a tool by keyboard, tab to the picture, aim with the arrow keys and hold Space. Among the tabs,
Home and End go between Design and Trials without passing Burn, which would pour a changed mold.

It needs a browser that has WebGPU.

    stet run      # serves it at http://127.0.0.1:8080
    stet test
    stet prove

## Its rules

- Only the design and the log outlast a reload. The burning candle, a wick test and Undo's history
  don't.
- A flame stands in its own pool, and drowns only when that covers its tip. Wax that passes the tip, or
  hangs on the wick with air under it, doesn't drown the flame, lift it or feed it. A break of up to
  2 mm is disregarded. The wick's heat still melts wax that sets on it close above the pool.
- A deep, narrow tunnel drowns a wick by charring it. Where there are walls on both sides, 24 mm tall
  and within 16 mm, the tip burns down at a fixed rate, which only a larger flame outruns.
- The tray's ends hold the wax in.
- A slope is drawn smooth, within 1 mm of where its wax is. Upright sides, corners and drips are drawn
  as they are, and so is a lone ledge, or a wall that's under 3 mm thick.

**The spoon**

- While it's held, it takes liquid wax from the cells whose centers are within 5 mm of the hand, the
  nearest first, at 36 mm² in a second of the candle's time. It's full at 20 mm². It takes no solid wax,
  and nothing out of a wick.
- Its wax keeps its colors, and doesn't set. It counts as Liquid in the table, and as Left in the report.
- When it's let go, it tips out there at 36 mm² a second, however slowly it filled, and as hot as the
  ladle's wax. If there's no room there, as in the pool or in solid wax, the wax comes out at the nearest
  place that has some. Let go beyond the tray or high above it, it tips at the nearest edge.
- Choosing another tool or tab lets go of it. It goes on tipping while another tool is used, but stops if
  it's held again, and keeps what it has left. A new pour empties it.
- It neither fills nor tips while the candle waits. If it's let go in a pause, it tips there once the
  candle goes on.
- A candle that it's never used on burns as it did before there was a spoon.

**Trials**

- Two trials of one design in one draft have exactly the same report, unless one is by hand or stopped.
  Gusts and the first match go by the candle's time, so speed and pauses make no difference. During a
  pause a flame still leans in the draft, but that's only for show.
- Burn time is the candle's time during which any wick burned. Burned, Spilled and Left add up to 100,
  and each is within 1 of the truth. Spilled wax is in any cell that the mold didn't fill, even a hole
  that was carved inside it.
- A tunnel's depth is measured as it is for charring: from a burning wick's pool up to a cell that's at
  least half solid on each side, within 16 mm.
- Each pour that has wax and a wick is a trial. It's logged when the first match is done and no wick
  burns, even if none ever caught. A new pour logs it as stopped, if it has had a flame and hasn't ended.
- A trial's time starts once its mold is full, and the draft that's set then is the one that it began
  in. It's by hand if a tool is held, or the draft is different, at any step of its time.
- A relit trial brings its entry up to date when it next ends or is stopped. The entry keeps its place
  in the log, and one that was deleted or pushed out doesn't come back.
- A wick test stops a burn after 30 minutes of the candle's time.
- Reading the log or running a wick test never changes the design or the candle. So going from Burn to
  Trials and back pours nothing, even if another browser tab has changed the design.
- The log is stored apart from the design, and can't take its room. If it can't be saved, the page
  says so.

These are proved, for every mold and whatever is done to the candle.

**The wax** (wax.stet, candle.stet, studio.stet and tally.stet)

- Solid, liquid and burned wax always add up to what was poured, color by color. Wax that has soaked
  into a wick is counted, and so is wax from the ladle and in the spoon.
- No cell is ever overfilled, and only liquid wax burns.
- A new candle is just what its mold holds, cell by cell and color by color, all of it solid. It has
  the mold's wicks, unlit. That the design tools make the right mold is only tested.
- After that, wax is added only while the ladle is held, in the chosen color. Each step adds a
  ladleful, or as much as fits in the cell at the spout. Finding that cell is only tested.
- The wax that burns in a step is exactly the flames' fuel, so none burns without a flame.
- The table's figures have a row for each color that was poured. Each row adds up, and each figure is
  right to within 1 mm². Putting them on the page is only tested.

**The wicks** (wick.stet, candle.stet, flame.stet and studio.stet)

- Each wick has fibers of its own, and nothing else puts wax in them or takes it out.
- A flame's fuel in each step is a fixed share of what has climbed into its wick and is still there.
  No more climbs in a step than its thickness allows.
- A wick takes only liquid, from the cells around its foot. A lit one that isn't submerged does take
  some, if there's more than a trace at its foot and it has room. That it takes enough for a full
  flame is only tested.
- A wick burns if, and only if, it was burning or has a match at its tip, and is neither submerged
  nor starved. One that's out burns nothing. How near the match has to be is only tested.
- It's starved when it holds too little for the smallest flame. It's submerged when less than a
  hundredth of its usual length stands clear of the wax at its foot. How fast its tip burns away is
  only tested, by how whole candles burn.
- The foot of a wick that's out is the highest wax on it, which doesn't count liquid with air in the
  3 mm under it. A burning wick's is the highest such wax in its own pool. That's the wax at or below
  its last foot, and whatever lies on that with no more than 2 mm of air between. So a flame follows
  its pool down, and never rises across more than 2 mm of air in a step.
- No wick relights itself. The first match has two seconds for each wick, and waits while the person
  is using the match. After that, only the person's lights one.
- Each burning wick has one flame, whose height is worked out from that step's fuel alone, and more
  fuel makes it taller. Drawing it at that height, and the heat that it throws, are only tested.
- A pause changes nothing in the candle, and holds the pouring.

**The spoon** (spoon.stet, candle.stet and studio.stet)

- It never holds more than 20 mm², and all of that is liquid.
- It gains wax only while it's held, and loses wax only while it isn't, at no more than 36 mm² a second.
- A dip takes only liquid, from the cells in reach, and nothing from a wick. It takes all that it may
  unless that liquid runs out, and changes nothing if there's none. Finding the cells within 5 mm, and
  taking the nearest first, are only tested.
- Tipping lets out all that it may unless every cell is full, and no cell gets any while a nearer one
  has room. That it dips and tips at the full rate and where the hand says, so that it's empty within a
  second, is only tested. So is how hot its wax is.
- An empty spoon that isn't held plays no part in a step. That whole candles burn as they did before
  is only tested.

**The report** (report.stet, trial.stet and studio.stet)

- Burned, Spilled and Left add up to 100, and each is within 1 of where the wax is. They're missing only
  if there's no wax.
- Two candles that are alike stay alike, and so do their trials, through an untouched step in the same
  draft, whatever the speed and however long each has been on show. Nothing that's done in a pause changes
  either, though the spoon can be carried in one, to tip out somewhere else afterward. That whole trials
  then match, watched or unseen, is only tested.
- Burn time goes up by a step just when a wick burns in that step. The deepest tunnel never shrinks.
  Measuring it is only tested.
- A trial is by hand for good once a tool is held in one of its steps, or a step's draft isn't the
  first one's.
- A trial ends at the first step in which no wick burns and the first match is done, and keeps that
  step's report and wicks until it ends again. It can be stopped just when it has had a flame and isn't
  over. Telling it of the draft and the first match, and logging what it gives, are only tested.

**The mold** (mold.stet)

- Its wax is never more than 120 mm tall, and a saved one that's taller is refused.
- A touch of the Wick tool never pulls out any wick but the nearest. That it does pull that one out
  is only tested.

The proofs stop at `Studio`, and say nothing about a step that panics. Indexes and sums that aren't
proved safe are checked as the page runs.

These are only tested:

- The page hands the person's mold and pointer to the studio, and shows what comes back. Each tool
  does act, where it's held, by pointer or keyboard, and the first match does reach each wick.
- A quick stroke does what a slow one does, and a second finger changes nothing.
- Each change to a design can be undone and redone, and outlasts a reload.
- A whole trial has the same report at 1×, 3× and 8×, with pauses, and in a wick test. In still air, a
  candle burns as it did before trials were added.
- The log keeps the latest 20 through a reload and across tabs, updates a relit trial's entry, brings back
  a design exactly, and says when it can't be saved.
- A wick test logs each burn, stops on Cancel, and leaves the design and the candle alone. Its time limit
  is tested with a shorter one, since no design that was tried lasts 30 minutes.
- A spoonful has the pool's colors, sets on the tray or as a drip, and can starve a small flame. The
  picture shows how full the spoon is, and its mixed color.
- A flame leans away from the hand that blows, and throws the same heat anywhere on the tray.
- Heat spreads, wax melts and sets, pools level out and mix, and loose pieces fall. A drip clings to
  a wall, and creeps back to it under a ledge, on the left as on the right.
- Every ready-made shape catches with every wick, and a taper burns down to the tray and starves.
- On the pillar, a thin wick tunnels and drowns, a thick one spills, and drips build downwind, in
  mixed colors.
- Two tall walls char a tip down to its pool, and a single one doesn't. A flame dwindles as its tip
  nears the wax.
- A flame goes on through a hole or a cut in its path, and five wicks burn together beside the match.
  One that bores down the Spruce or the Taper isn't shut in by the wax that follows it.
- With generated molds and tools, no flame leaves its pool, lives deep in it or outgrows its wick, and
  warmth never runs away.
- A straight slope is drawn straight, whichever way it faces, and only the outermost millimeter of
  wax is ever drawn differently. An upright wall isn't, and nor is a drip up to 7 mm long.
- The picture shows the layers, wicks, flames, tools, drops, smoke and light where they should be, and
  comes back after the GPU is lost. The tests read chosen pixels, so they don't judge its beauty.

Heat isn't conserved exactly. The rates were chosen to be good to watch, so a candle lasts minutes,
and won't predict a real one. The shaders have only been run on a software GPU.

## The code

In site/src, rules/ is the simulation, which runs on the CPU: start at candle.stet. picture/ draws
it: start at scene.stet. studio.stet applies the person's tools, unseen.stet runs a studio as
Wasm for the wick test, and the other files are the page. saved/ records the layouts of a saved design
and a log entry, so run `stet accept` after changing either.

The page uses Stet's look, tabs, data table and undo. It leaves out tooltips, since each tool's hint is
always in view, toasts, since each wick's state and the wick test's progress are too, and shortcuts, since there are so few commands
and it doesn't follow a key that's held.

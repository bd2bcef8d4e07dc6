# A Candle Burning Down

A layered candle, cut in half so that you can watch it burn. The flame melts a pool, the wick drinks
from it, and what spills freezes on its way down. A thin wick digs a tunnel and may drown in it, and
a thick one breaches the wall.

- **Design it.** Start from one of eight shapes, build and carve it by hand, dye its layers, and set
  up to five wicks of any sizes. The browser saves the design, and its tabs share it. Undo keeps
  1,000 changes, and goes back no farther than the last reload, or the last change from another tab.
  Layers are spread over the mold as it is when you choose them, so an empty mold needs them chosen
  again once it's built.
- **Burn it.** Set a draft or blow on it, to lean the flame and build drips on one side. Relight it
  or melt it with a match, dribble more wax from a ladle, spoon some out of the pool to drip it
  elsewhere, and pause or hurry the clock. The candle waits while you look at the design or the trials.
  "Pour and light" replaces it, and so does the Burn tab if a new one would differ in its shape, the colors
  of its wax or its wicks.
- **Compare burns.** The Burn tab reports the burn time, where the wax went and the deepest tunnel.
  The Trials tab logs the latest 20 burns, and brings back the design of any of them. "Try all three
  wicks" burns the design unseen with thin, medium and thick wicks, while you carry on.

To use a tool by keyboard, tab to the picture, aim with the arrow keys and hold Space. Among the tabs,
Home and End go between Design and Trials without passing Burn, which would pour a changed mold.

It needs a browser that has WebGPU.

    stet run      # serves it at http://127.0.0.1:8080
    stet test
    stet prove

## Its rules

- Only the design and the log outlast a reload. The burning candle, a wick test and Undo's history
  don't.
- Wicks are lit and listed from left to right, whatever order they were set in. That goes for every saved
  design and logged trial too.
- A flame stands in its own pool, and drowns only when that covers its tip. Wax that passes the tip, or
  hangs on the wick with air under it, doesn't drown the flame, lift it or feed it. A break of up to
  2 mm is disregarded. The wick's heat still melts wax that sets on it close above the pool.
- A flame's *wall* is the wax on one side of it that's at least half solid and within 16 mm. It counts from
  the pool up to the first break of more than 2 mm, where there's no such wax at any distance in reach. So
  a wall may step in or out. A *tunnel* is as deep as the lower of its two walls.
- A tunnel that's 24 mm deep drowns a wick by charring it. The tip burns down at a fixed rate, which only
  a larger flame outruns.
- Set wax is held up by the tray, or by sharing a side with held wax that's at least half solid. All other
  set wax falls. Thinner wax holds nothing up, and packs together as it lands. A film that's on a wall or
  under a ledge is held, and stays there.
- Blowing leans each flame away from the hand, harder the farther it is to one side, up to 36 mm. The
  slider's draft adds to that, so a strong one may win. Drops, smoke and the air that cools the wax go the
  same way as the flame of the nearest wick.
- The tray's ends hold the wax in.
- A slope is drawn smooth, within 1 mm of where its wax is. Upright sides, corners and drips are drawn
  as they are, and so is a lone ledge, or a wall that's under 3 mm thick.

**The spoon**

- While it's held, it takes liquid wax from the cells whose centers are within 5 mm of the hand, the
  nearest first, at 36 mm² in a second of the candle's time. It's full at 20 mm². It takes no solid wax,
  and nothing out of a wick.
- Its wax keeps its colors, and doesn't set. It counts as Liquid in the table, and as Left in the report.
- When it's let go, it tips out there at 36 mm² a second, however slowly it filled, and as hot as the
  ladle's wax. If there's no room there, as in the pool or in solid wax, the wax comes out at the nearest
  place that has some. Let go beyond the tray or high above it, it tips at the nearest edge.
- Choosing another tool or tab lets go of it. It goes on tipping while another tool is used, but stops if
  it's held again, and keeps what it has left. A new pour empties it.
- It neither fills nor tips while the candle waits. If it's let go in a pause, it tips there once the
  candle goes on.

**Trials**

- Two trials of one design in one draft have exactly the same report, unless one is by hand or stopped.
  Gusts and the first match go by the candle's time, so speed and pauses make no difference. During a
  pause a flame still leans in the draft, but that's only for show.
- Burn time is the candle's time during which any wick burned. Burned, Spilled and Left add up to 100,
  and each is within 1 of the truth. Spilled wax is in any cell that the mold didn't fill, even a hole
  that was carved inside it.
- The deepest tunnel is the deepest that any burning wick has stood in, by the same walls as for charring.
- Each pour that has wax and a wick is a trial. It's logged when the first match is done and no wick
  burns, even if none ever caught. A new pour logs it as stopped, if it has had a flame and hasn't ended.
- A trial's time starts once its mold is full, and the draft that's set then is the one that it began
  in. It's by hand if a tool is held, or the draft is different, at any step of its time.
- A relit trial brings its entry up to date when it next ends or is stopped. The entry keeps its place
  in the log, and one that was deleted or pushed out doesn't come back.
- A wick test stops a burn after 30 minutes of the candle's time.
- Reading the log or running a wick test never changes the design or the candle. So going from Burn to
  Trials and back pours nothing, even if another browser tab has changed the design.
- The log is stored apart from the design, and can't take its room. If it can't be saved, the page
  says so.

## What's proved

The rules in this section are proved for every mold, whatever is done to the candle. A *cell* is 1 mm² of
the cutaway, and a *step* is a sixtieth of a second of the candle's time. The *first match* is the one that
lights a new candle by itself.

The proofs cover the simulation, and not the page around it. So it's only tested that the design tools
make the mold that you drew, that each tool acts where you hold it and at its full rate, and that the
picture, the figures and the log show what the simulation gives them. The proofs also say nothing about a
step that panics: indexes and sums that aren't proved safe are checked as the page runs.

**The wax** (wax.stet, candle.stet, collapse.stet, studio.stet and tally.stet)

- Solid, liquid and burned wax always add up to what was poured, color by color. Wax that has soaked
  into a wick is counted, and so is wax from the ladle and in the spoon.
- No cell is ever overfilled, and only liquid wax burns.
- A new candle is just what its mold holds, cell by cell and color by color, all of it solid. It has
  the mold's wicks, unlit.
- After that, wax is added only while the ladle is held, in the chosen color. The ladle adds only what
  fits in the cell at its spout, so it adds none where that cell is full, as it is inside the pool.
- The wax that burns in a step is exactly the flames' fuel, so none burns without a flame.
- Once all the wax has set, and the rule for falling moves none of it, there's none in the air: it's all
  joined to the tray by wax that's at least half solid. That a candle does come to rest is only tested.
- The table has a row for each color that was poured. Each row adds up, and each figure is right to
  within 1 mm².
- A pause changes nothing in the candle, and a mold stops filling during one.

**The wicks** (wick.stet, candle.stet, flame.stet and studio.stet)

- A wick's *foot* is the top of the wax that it stands in. For a wick that's out, that's the highest wax
  on it, apart from falling drops, which have air in the 3 mm under them. A burning wick keeps to its own
  pool: its foot follows the pool down, and never rises across more than 2 mm of air in a step.
- A wick takes only liquid, from the cells around its foot, and no more in a step than its thickness
  allows. Nothing else puts wax in it or takes any out.
- A lit wick that isn't submerged does take some, if there's more than a trace at its foot and it has
  room. That it takes enough for a full flame is only tested.
- A flame's fuel in each step is a fixed share of the wax that's in its wick. Each burning wick has one
  flame, whose height depends on that fuel alone, and more fuel makes it taller. The heat that it throws
  is only tested.
- A wick burns if, and only if, it was burning or has a match at its tip, and is neither submerged
  nor starved. How near the match has to be is only tested.
- It's *starved* when it holds too little for the smallest flame. It's *submerged* when less than a
  hundredth of its usual length stands above its foot, so wax that hangs above a flame's pool doesn't
  count.
- A tip burns away only if it's longer than usual, or both of its walls rise 24 mm from its pool. That it
  then does, and how fast, are only tested, and so is drowning in a tunnel.
- No wick relights itself. The first match lasts two seconds for each wick, and waits while you use the
  Match. After that, only your match lights one.

**The spoon** (spoon.stet, candle.stet and studio.stet)

- It never holds more than 20 mm², and all of that is liquid.
- It gains wax only while it's held, and loses wax only while it isn't, at no more than 36 mm² a second.
- It takes only liquid, from the cells in reach, and nothing from a wick. It goes short only if it's full
  or that liquid runs out, and it changes nothing if there's none. That the cells in reach are those
  within 5 mm, and that it takes the nearest first, are only tested.
- When it tips, no cell gets any wax while a nearer one has room, and none is held back for lack of room
  unless every cell is full. That it's empty within a second, and how hot its wax is, are only tested.
- An empty spoon that isn't held plays no part in a step.

**Trials** (report.stet, trial.stet and studio.stet)

- Burned, Spilled and Left add up to 100, and each is within 1 of where the wax is. They're missing only
  if there's no wax.
- Two trials that are alike are still alike after one step in the same draft with no tool held, at any
  speed. A pause leaves a trial as it was, whatever is done in it, though a spoon that's carried in one tips
  out at its new place afterward. That whole trials match, watched or unseen, is only tested.

The rest are proved of the record that a trial keeps. It's only tested that this record is given each step
just once, with the right draft and whether the first match is done.

- Burn time counts just the steps in which a wick burns.
- The deepest tunnel never shrinks. It grows only to the height of a burning wick's lower wall, and is
  never less than that, in whole millimeters.
- A trial is by hand for good once a tool is held in one of its steps, or its draft changes.
- A trial ends at the first step in which no wick burns and the first match is done. It keeps that
  step's report until it's relit and ends again. It can be stopped if, and only if, it has had a flame and
  isn't over.

**The mold** (mold.stet)

- A mold is never more than 120 mm tall, and a saved one that's taller is refused.
- A mold's wicks always run from left to right, and so do a new candle's. An older saved mold keeps its
  shape, layers and wicks as it's put in that order.
- Two molds count as the same candle if, and only if, they have the same wicks, and the same wax of the same
  color in every cell. That the Burn tab goes by this, and that they give the same report, are only tested.
- A touch of the Wick tool never pulls out any wick but the nearest. That it does pull that one out
  is only tested.

## What's only tested

- The page hands the person's mold and pointer to the simulation, and shows what comes back. Each tool
  does act, where it's held, by pointer or keyboard, and the first match does reach each wick.
- A quick stroke does what a slow one does, and a second finger changes nothing.
- Each change to a design can be undone and redone, and outlasts a reload.
- The order in which wicks were set changes neither the mold nor its reports. An older entry in the log keeps
  its figures, and how each wick ended.
- A whole trial has the same report at 1×, 3× and 8×, with pauses, and in a wick test.
- The log keeps the latest 20 through a reload and across tabs, updates a relit trial's entry, brings back
  a design exactly, and says when it can't be saved.
- A wick test logs each burn, stops on Cancel, and leaves the design and the candle alone. Its time limit
  is tested with a shorter one, since no design that was tried lasts 30 minutes.
- A spoonful has the pool's colors, sets on the tray or as a drip, and can starve a small flame. The
  picture shows how full the spoon is, and its mixed color.
- Each flame leans away from the hand that blows, wherever the wicks stand, and spills wax on that far side.
  A flame throws the same heat anywhere on the tray.
- Heat spreads, wax melts and sets, pools level out and mix, and loose pieces fall. A drip clings to
  a wall, and creeps back to it under a ledge, on the left as on the right.
- Generated patches of set wax come to rest, and firm wax that was joined to the tray stays put. A
  burned-out Pillar keeps its drips, and a narrow candle leaves only its stub and what's on the tray.
- Every ready-made shape catches with every wick, and a taper burns down to the tray and starves.
- On the pillar, a thin wick tunnels and drowns, a thick one spills, and drips build downwind, in
  mixed colors.
- Two tall walls char a tip down to its pool, and a single one or an arch overhead doesn't. A flame
  dwindles as its tip nears the wax. One that runs down the edge of the Pillar or the Hourglass reports
  under 20 mm of tunnel.
- A flame goes on through a hole or a cut in its path, and five wicks burn together beside the match.
  One that bores down the Spruce or the Taper isn't shut in by the wax that follows it.
- With generated molds and tools, no flame leaves its pool, lives deep in it or outgrows its wick, and
  warmth never runs away.
- A straight slope is drawn straight, whichever way it faces, and only the outermost millimeter of
  wax is ever drawn differently. An upright wall isn't, and nor is a drip up to 7 mm long.
- The picture shows the layers, wicks, flames, tools, drops, smoke and light where they should be, and
  comes back after the GPU is lost. The tests read chosen pixels, so they don't judge its beauty.

Heat isn't conserved exactly. The rates were chosen to be good to watch, so a candle lasts minutes,
and won't predict a real one. The shaders have only been run on a software GPU.

## The code

In site/src, rules/ is the simulation, which runs on the CPU: start at candle.stet. picture/ draws
it: start at scene.stet. studio.stet applies the person's tools, unseen.stet runs a studio as
Wasm for the wick test, and the other files are the page. saved/ records the layouts of a saved design
and a log entry, so run `stet accept` after changing either.

The page uses Stet's look, tabs, data table and undo. It leaves out tooltips, since each tool's hint is
always in view, toasts, since each wick's state and the wick test's progress are too, and shortcuts, since there are so few commands
and it doesn't follow a key that's held.

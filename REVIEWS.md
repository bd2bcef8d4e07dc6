# Reviews

## 2027-01-09, at 7bdac93

Places are in millimeters, from the tray's left end and then up. The air is still unless it says otherwise.

**What was tried.** In the rules, built natively: every shape with every wick in six drafts, to the end;
about 50 hand-made molds, with holes, cuts, roofs, floating pieces, wicks at the edges and a full tray; and
200 random molds under random use of all four tools. In the page, in Chromium: a five-wick Spruce in a
full draft, watched and unseen; the table's sums while the spoon, ladle and match are used at 8×; a double
click on Delete; a wick test canceled and restarted; two browser tabs; a reload; full storage; a phone's
screen; and random clicks. Nothing panicked, the wax always added up, and watched and unseen trials
matched. No bug was found in the spoon. The GPU was a software one.

### Bugs, worst first

All four were seen in the page.

1. **"Deepest tunnel" reports a deep tunnel in a candle that has none.**
   - Input: on the Pillar, pull out the wick and set one at 68.5, on its left edge. Try all three wicks.
   - Right: a few millimeters. The flame runs down the outside of the candle, open to the room on its
     left, where the only wall is a heap 7 mm tall on the tray. A maker compares wicks by this figure,
     and a thin wick that really tunnels and drowns in the same Pillar gets only 26 mm.
   - Got: 77 mm for the thin wick and 70 mm for the medium one, in the log. The Burn tab shows the thin
     one's 77 mm too.
   - Likewise, an Hourglass with its only wick at 115.5 gets 63, 67 and 64 mm for thin, medium and thick.
     The medium one has only rounded off a corner, and burned 2% in 0:29. A Toadstool with its only wick
     at 120.5 gets 68, 55 and 54 mm.
   - These figures meet the letter of README.md, which asks only for one half-solid cell on each side,
     but nobody who saw the candle would call them a tunnel's depth.

2. **A wick drowns as if in a deep tunnel, in a dip 6 mm deep.**
   - Input: on the Pillar with a thin wick, carve away everything above 30 mm. Build an arch over it, in
     strokes from (50, 0) to (50, 50), to (130, 50) and to (130, 0). Pour and light.
   - Right: the flame goes through the arch, and burns on in the stub. README.md has a tip charred by
     walls "24 mm tall and within 16 mm". These are 6 mm tall, with 14 mm of open air between them and
     the arch. With the arch at 80 in place of 50, the same wick burns for 6:40.
   - Got: "drowned in wax" at 2:14, with 92% left.

3. **With several flames, one can lean toward the hand that blows.**
   - Input: pour the Trio with thick wicks. Once all three are lit, hold Blow at (62, 88), just to the
     right of the left candle.
   - Right: that flame leans left. README.md says "A flame leans away from the hand that blows", and the
     hint says "Hold beside the candle to blow on it from that side."
   - Got: it leans hard to the right, into the hand, and its wax spills on that side. If one draft for
     all the flames is what's wanted, README.md and the hint should say so.

4. **A touch of Dye in the empty air throws away the burning candle.**
   - Input: pour the Pillar and let it burn to 0:17. Go to Design, choose Dye, touch (90, 135), and go back
     to Burn.
   - Right: the candle goes on, as it does after the same touch with Build. The Burn tab replaces it only
     "if you've changed the mold". No mold has wax above 120 mm, and nothing that's shown or poured has
     changed.
   - Got: the same candle is poured afresh, at 0:00, and the old one is logged as stopped. It can't be had
     back.

### For the owner to decide

README.md allows each of these, but they could hurt or mislead someone.

- **A hand-made mold can be lost for good.** Carve the Pillar, click Orb, and reload. Undo is disabled, so
  the mold is gone unless a trial of it is in the log. Delete in the log has no Undo either.
- **A reload drops a trial that's still burning.** It isn't logged as stopped, as it is for a new pour.
- **Wax that only falls counts as Spilled.** Carve right across the Pillar at 48 mm, and pour. The top drops
  into the cut, and the report says 14% spilled at 0:00.
- **The ladle pours nothing while its spout is under the pool's surface,** and doesn't say so. Held there for
  2 s, it added no wax. The spoon, in the same place, lets its wax out at the nearest room.
- **A press outlasts a change of tab.** Hold the Spoon by pointer, go to Design by keyboard, and move the
  pointer. It now builds on the mold. Undo takes that back.

## 2027-01-09, a second look, at 7289715

This looked where the review above didn't, and its findings still stand, since no code has changed. Places
are given the same way. Here the draft is the page's usual 20% to the right unless it says otherwise.

**What was tried.** In the rules, built natively, looking at where the wax ends up: the seven single shapes
with every wick in four drafts, a minute after they go out; narrow, hollow and falling candles; a flood from
the ladle; the match inside and under the wax; saving a drowned wick with the spoon; and the same wicks set
in another order. In the page: pictures during and after a burn; a design made from nothing; 1,002 changes
and their Undo; a damaged design and log entry in storage; a design that can't be saved; a stroke that leaves
the picture; the keyboard's focus when a button goes away; and the log on a tablet and a sideways phone. In
the built site, in real time: a full tray at 8× and in a wick test, and a wick test whose files don't load.
Nothing panicked. The GPU was a software one, and the timings were taken with none.

### Bugs, worst first

All four were seen in the page.

1. **Lumps of set wax hang in the air for good.**
   - Input: set the draft to 100% to the right, pour the Pillar with a medium wick, and let it burn out, at
     11:05. Look to the right of the wick.
   - Right: wax that's joined to nothing falls to the tray. README.md says "loose pieces fall", and the
     drips that a draft builds are what SPEC.md is about.
   - Got: four separate lumps are drawn in the empty air, near (122, 27), (122, 39), (123, 42) and (124, 57).
     The lowest is 9 mm tall, and the highest has 13 mm of air under it. They're still there three minutes
     later, when the table has no liquid.
   - It happens in the usual draft too. The same Pillar ends with a lump at (119, 38) and a dotted line of
     specks up its left side, and a thin-wicked Taper with specks as high as (101, 95).

2. **The same wicks in the same places give different reports, by the order in which they were set.**
   - Input: on the Hourglass, pull out the wick, set one at 84.5 and then one at 96.5, and try all three
     wicks. Do it all again, but set the one at 96.5 first.
   - Right: the same figures. README.md says "Two trials of one design in one draft have exactly the same
     report". Neither it nor the page makes the order part of a design, and the two pictures are alike.
   - Got: the medium wicks last 7:41 and spill 5% the first time, and 7:20 and 11% the second. The thick
     ones last 4:52 and 4:48. A maker would put such a difference down to whatever else they'd changed.
   - The order also costs a burning candle. Pour the Trio, and let it burn. In Design, pull out the left
     wick and set a thin one back at 36.5, and go to Burn. The same mold is poured afresh, and the old
     candle is logged as stopped. Its wicks are now listed as Medium, Thick, Thin, though they stand as
     thin, medium, thick, and nothing else says which line is which wick.

3. **Layers that are chosen for an empty mold give a candle of one color.**
   - Input: carve the whole Pillar away, to start from nothing. Click Carnival, build a stroke from (90, 0)
     to (90, 100), and pour.
   - Right: a candle in Carnival's five colors, since that's shown as the chosen Layers.
   - Got: all 1,256 mm² is plum. Clicking Carnival again, though it's already pressed, brings the colors.

4. **Undo forgets all but the last 1,000 changes, without saying so.**
   - Input: carve the Pillar, click Orb, click Thin and Medium in turn 1,000 times, and undo all the way.
   - Right: the carved Pillar, and then the plain one. README.md says "Undo goes back as far as the last
     reload". Each touch of a tool is a change, so a long sitting could get there.
   - Got: Undo is disabled at the Orb, and the carved mold is gone. If the limit is wanted, README.md should
     give it.

### For the owner to decide

- **Some wax that counts as Left can't be seen.** In still air, carve the Pillar away, build one stroke from
  (90.5, 0) to (90.5, 100), and burn it out with a thick wick. The picture has a blue stub 10 mm tall. The
  report has 11% left, and the table has 46 mm² of solid ivory, honey, scarlet and plum, which is hardly
  drawn at all. The rules have it standing in the air where the candle was.
- **A wide shaft isn't a tunnel.** Fill the tray to 120 mm, and try all three wicks. The medium one starves
  with 70% of the wax left, and its deepest tunnel is 1 mm, since README.md counts only walls within 16 mm.
- **Blowing can lose to the draft, even with one flame.** With the draft at 100% to the right, hold Blow at
  (116, 100), just to the right of the Pillar. The flame still leans toward the hand.
- **The ladle pours nothing over the tray's rim,** as at (185, 40), though it's drawn tipped above the tray.
- **A saved design that can't be read is replaced by the Pillar,** and the page doesn't say so. This was seen
  by cutting the stored text short by hand. The log's good entries were kept.
- **8× is slower on the largest candle.** A full tray with five thick wicks ran at about 5× and 9 frames a
  second here, before any drawing. The Pillar kept 8× and 60 frames.

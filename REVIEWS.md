# Reviews

## 2027-01-09, at 7bdac93

Places are in millimeters, from the tray's left end and then up. The air is still unless it says otherwise.

**What was tried.** In the rules, built natively: every shape with every wick in six drafts, to the end;
about 50 hand-made molds, with holes, cuts, roofs, floating pieces, wicks at the edges and a full tray; and
200 random molds under random use of all four tools. In the page, in Chromium: a five-wick Spruce in a
full draft, watched and unseen; the table's sums while the spoon, ladle and match are used at 8×; a double
click on Delete; a wick test canceled and restarted; two browser tabs; a reload; full storage; a phone's
screen; and random clicks. Nothing panicked, the wax always added up, and watched and unseen trials
matched. No bug was found in the spoon. The GPU was a software one.

### Bugs, worst first

All four were seen in the page.

1. **"Deepest tunnel" reports a deep tunnel in a candle that has none.**
   - Input: on the Pillar, pull out the wick and set one at 68.5, on its left edge. Try all three wicks.
   - Right: a few millimeters. The flame runs down the outside of the candle, open to the room on its
     left, where the only wall is a heap 7 mm tall on the tray. A maker compares wicks by this figure,
     and a thin wick that really tunnels and drowns in the same Pillar gets only 26 mm.
   - Got: 77 mm for the thin wick and 70 mm for the medium one, in the log. The Burn tab shows the thin
     one's 77 mm too.
   - Likewise, an Hourglass with its only wick at 115.5 gets 63, 67 and 64 mm for thin, medium and thick.
     The medium one has only rounded off a corner, and burned 2% in 0:29. A Toadstool with its only wick
     at 120.5 gets 68, 55 and 54 mm.
   - These figures meet the letter of README.md, which asks only for one half-solid cell on each side,
     but nobody who saw the candle would call them a tunnel's depth.

2. **A wick drowns as if in a deep tunnel, in a dip 6 mm deep.**
   - Input: on the Pillar with a thin wick, carve away everything above 30 mm. Build an arch over it, in
     strokes from (50, 0) to (50, 50), to (130, 50) and to (130, 0). Pour and light.
   - Right: the flame goes through the arch, and burns on in the stub. README.md has a tip charred by
     walls "24 mm tall and within 16 mm". These are 6 mm tall, with 14 mm of open air between them and
     the arch. With the arch at 80 in place of 50, the same wick burns for 6:40.
   - Got: "drowned in wax" at 2:14, with 92% left.

3. **With several flames, one can lean toward the hand that blows.**
   - Input: pour the Trio with thick wicks. Once all three are lit, hold Blow at (62, 88), just to the
     right of the left candle.
   - Right: that flame leans left. README.md says "A flame leans away from the hand that blows", and the
     hint says "Hold beside the candle to blow on it from that side."
   - Got: it leans hard to the right, into the hand, and its wax spills on that side. If one draft for
     all the flames is what's wanted, README.md and the hint should say so.

4. **A touch of Dye in the empty air throws away the burning candle.**
   - Input: pour the Pillar and let it burn to 0:17. Go to Design, choose Dye, touch (90, 135), and go back
     to Burn.
   - Right: the candle goes on, as it does after the same touch with Build. The Burn tab replaces it only
     "if you've changed the mold". No mold has wax above 120 mm, and nothing that's shown or poured has
     changed.
   - Got: the same candle is poured afresh, at 0:00, and the old one is logged as stopped. It can't be had
     back.

### For the owner to decide

README.md allows each of these, but they could hurt or mislead someone.

- **A hand-made mold can be lost for good.** Carve the Pillar, click Orb, and reload. Undo is disabled, so
  the mold is gone unless a trial of it is in the log. Delete in the log has no Undo either.
- **A reload drops a trial that's still burning.** It isn't logged as stopped, as it is for a new pour.
- **Wax that only falls counts as Spilled.** Carve right across the Pillar at 48 mm, and pour. The top drops
  into the cut, and the report says 14% spilled at 0:00.
- **The ladle pours nothing while its spout is under the pool's surface,** and doesn't say so. Held there for
  2 s, it added no wax. The spoon, in the same place, lets its wax out at the nearest room.
- **A press outlasts a change of tab.** Hold the Spoon by pointer, go to Design by keyboard, and move the
  pointer. It now builds on the mold. Undo takes that back.

# Notes

## Open questions
None.

## Rules that must always hold
1. At each real well, the drawing shows exactly the depths in the driller's notes.
2. No link crosses another, or a chain of links through short wells. One that would complete a crossing is refused, and nothing changes.
3. Nothing is predicted beyond the outermost wells.
4. A pump intake above the dry season water level is always flagged.
5. The number of pipes that I'm told to bring reaches below the dry season water level.
6. What I've typed in is never lost without my being told.
7. A pump in a well that dries up is always flagged.
8. No number of pipes is given at a well that dries up, or in a gap beside it, even if it's short.
9. Undo and then redo leaves my wells, links and pipe settings exactly as they were.
10. Nothing that's expected ever replaces, or passes for, what a driller recorded, even in 16 colors.
11. Between a pair, the layers leave no hole and don't overlap, from the ground down to "Unknown below".
12. No water level is put nearer the ground than the straight line between the two neighbors' levels.
13. A real well's water, pipes and flag go by its own record, whether it's short or not.
14. Outside a pair, no intake in a gap beside a short well is called "Under water all year".
15. In a gap between a pair, an intake above the neighbors' line or the full wells' is always flagged, whatever else is blank.

## Other rules
- The materials are clay, sand and rock, and only layers of one material can be linked.
- Lengths have at most two decimals. One with more is refused even if they're zeros, since `1.130` may mean 1130. To keep the arithmetic in range, depths and heights stop at 20 km, and positions at 20,000 km. No two wells share a position.
- A well is short if its layers end with `short`, in any letter case. That word is refused alone or earlier in the list. Two full wells with only short ones between them are a pair.
- Outside a pair, everything between two neighbors follows a straight line. A layer with no link tapers over the whole gap, even a deep one that the next well may have been too shallow to reach. Except between a pair, no layer is predicted below the line that joins their bottoms.
- Between a pair, the upper part is filled between neighbors, but a full well gives only its layers down to the lowest that's linked to its short neighbor, and none if there's no such link.
- The lower part is what the pair and their own links would give without the short wells, at the same heights. Its top layers are skipped for as long as every recorded layer that they come from is above its well's lowest layer that's linked to the short neighbor in that pair. The first that's left reaches up to the upper part, and only what's beneath the upper part is shown. Its depths are right to within a centimetre.
- Where the two parts meet in one material and neither layer thins, they're one layer. At a short well they never are: the lower part follows the record in rows that are marked as expected. "Unknown below" goes by both parts, and so do the cautions about the known layers, except that at a short well they go by the hole's depth.
- Unlinked layers lie in order of the depth of their middles, and the left well's is on top in a tie. A layer that splits is shared among its branches in proportion to their thickness.
- A well that dries up has its dry season level somewhere below its last layer, so its wet season level can't be below that layer. A level that equals the well's depth is just a number.
- In a gap beside a well that dries up, the dry season water is "over" a figure, and has no line in the picture. The figure follows the straight line from that well's bottom to the other's dry season level, or to its bottom if it dries up too. A tried intake at or above it is flagged, and a deeper one can't be checked.
- In a gap between a pair, each season's level is the deeper of the neighbors' and the full wells'. The full wells' follows the straight line between their levels' heights, is measured down from the ground height that's shown, and is rounded to the deeper centimetre. Under a hill, it can be more than 20 km down.
- If either neighbor or either full well dries up, its bottom stands in for its level, and the dry season water in that gap is "over" the deeper of the two figures, whichever that is. So a full well that dries up leaves no number of pipes in any gap of its pair.
- An exact water level is predicted in a gap only if neither neighbor leaves it blank, nor either full well of a pair that it's between. Each season is decided by itself. With no dry season level, no number of pipes is suggested.
- In a gap between a pair, where a blank leaves the dry season level unknown, it's "over" the deepest line that can still be worked out: the neighbors' or the full wells', in either season, and never one well's wet level joined to the other's dry. A line at or above the ground doesn't count, and with no line the level stays unknown. Intakes, pipes and the picture are then as beside a well that dries up.
- Pipes are 3 m long and are counted from the ground, and an intake should be 3 m below the dry season level, unless I change those. A margin of 0 still means below the level, so pipes that would end exactly at it get one more.
- An intake exactly at the dry season level isn't flagged, but gets a caution, as does any within the margin or below the known layers. One above the wet season level is flagged even if the dry season level is unknown.
- A water level or an intake below the last layer is accepted, since notes can stop short. But an intake below the known layers, whether recorded, tried or suggested, is never called "Under water all year". It keeps any flag or other caution.
- In a gap that has a short well at either end and isn't between a pair, every suggested or tried intake that isn't flagged gets "? Water may be perched", after any other caution. The figures and the picture are as in any other gap.
- The pipes needed get a caution if they would end below the known layers. At a real well, that means that they may not fit in the hole.
- Links join neighbors or a pair. When a well is added, edited or deleted, two wells that are still neighbors or a pair, in the same order, keep their links, and other links go.
- A chain through the short wells counts as a link between its ends only for refusing a crossing with the pair's own links. It joins nothing in the lower part, and two chains may meet in a layer and part again.
- While linking, Tab reaches a pair after its last gap. The picture then shows that pair's links alone, and otherwise hides them.
- Editing a well's depths keeps its links. If its sequence of materials changes, only layers with the same material and bottom as before keep theirs.
- The red line has one row. It counts every flagged pump, and names those that fit.
- The picture rounds a boundary to an eighth of a row, and draws two touching layers of one material as one stretch. The panel gives the exact depths.
- Below a short well's hole, the expected layers are drawn pale, as `░`, and the bore ends in a bar. Where there's a pair, the legend lists `░` and leaves out the word "season".
- Clay is green, sand is yellow and rock is gray. With 16 colors, every texture and mark that shows in full color still shows, except for the tapers' shades, and a flagged intake's `!` has a background that no layer has.
- The height axis labels multiples of 1, 2 or 5 times a power of ten, each at the upper edge of its row.
- A water line gives way to a boundary that's in the same cell. Where it runs along one, it takes a cell after every few, so that both can be followed.
- Wells are drawn to scale, except that close ones are moved apart. If there are too many for the screen, as six are at 80 columns, they're evenly spaced and the picture scrolls.
- Unless it's zoomed, the picture goes deep enough to show every flagged intake, even a tried one far below a well that dries up.
- A new change ends what can be redone. One that's refused or discarded doesn't, and nor does a form that's finished with nothing changed. Undo and redo also put the trial well back where it was.
- The trial well's position, the pipes being tried and what can be undone or redone aren't saved.
- A new well's position is filled in with the trial well's, unless a well is there. The first thing that's typed or pasted in it replaces that, unless a key for erasing or moving the cursor was pressed in it first, even one that had no effect. Leaving the field and coming back changes nothing.
- Esc asks before it closes a form for a well or the pipes whose answers differ from those it opened with. `y` discards them, `n` or Esc returns to the form as it was, and other keys do nothing. Any other form closes at once.
- If Ctrl-C or a signal ends the program while a form for a well or the pipes is open, even during that question, its answers aren't saved, and are printed on standard error. They're lost if the terminal itself is closed.
- A file that can't be read, or that something else has changed since it was opened, is never overwritten. A failed save is shown on the screen and tried again. If it still fails at the end, the wells are printed as JSON, and the exit code is 1.

# Notes

## Rules that must always hold
1. At each real well, the drawing shows exactly the depths in the driller's notes. Nothing that's expected ever replaces them or passes for them, even in 16 colors.
2. A real well's water, pipes and flag go by its own record, whether it's short or not.
3. No link crosses another, or a chain of links through short wells. One that would complete a crossing is refused, and nothing changes.
4. Nothing is predicted beyond the outermost wells.
5. Between a pair, the layers leave no hole and don't overlap, from the ground down to "Unknown below".
6. No water level is put nearer the ground than the straight line between the two neighbors' levels.
7. A pump intake above the dry season water level is always flagged. That covers any pump in a well that dries up, and, in a gap between a pair, an intake above the neighbors' line or the full wells', whatever else is blank.
8. The number of pipes that I'm told to bring reaches below the dry season water level. So none is given at a well that dries up, or in a gap beside it, even if it's short.
9. Outside a pair, no intake in a gap beside a short well is called "Under water all year".
10. What I've typed in is never lost without my being told.
11. Undo and then redo leaves my wells, links and pipe settings exactly as they were.

## Other rules
These are the ones that neither SPEC.md nor README.md gives.

### Wells and links
- A length with more than two decimals is refused even if they're zeros, since `1.130` may mean 1130. To keep the arithmetic in range, depths and heights stop at 20 km, and positions at 20,000 km. No two wells share a position.
- `short` and `dry` may be in any letter case. `short` is refused alone or earlier in the list.
- A water level or an intake below the last layer is accepted, since notes can stop short. A level that equals the well's depth is just a number, and doesn't mean that the well dries up.
- When a well is added, edited or deleted, two wells that are still neighbors or a pair, in the same order, keep their links, and other links go.
- If an edit leaves a well's sequence of materials alone, its links stay on the same layer numbers, with no notice, however far the depths move. Otherwise only layers with the same material and bottom as before keep theirs.
- A chain through the short wells counts as a link between its ends only for refusing a crossing with the pair's own links. It joins nothing in the lower part, and two chains may meet in a layer and part again.

### Layers
- A layer with no link tapers over the whole gap, even a deep one that the next well may have been too shallow to reach. Except between a pair, no layer is predicted below the line that joins the two wells' bottoms.
- Unlinked layers lie in order of the depth of their middles, and the left well's is on top in a tie. A layer that splits is shared among its branches in proportion to their thickness.
- Between a pair, a full well with no link to its short neighbor gives the upper part no layers. The lower part's top layers are skipped for as long as every recorded layer that they come from is above its well's lowest layer that's linked to the short neighbor in that pair.
- At a short well, an expected layer always has its own row, even if the record ends in the same material.

### Water and pipes
- Between a pair, a line always joins two levels of one season, and never one well's wet level to the other's dry. Under a hill, the water can be more than 20 km down.
- Pipes are counted from the ground. They're 3 m long, and an intake should be 3 m below the dry season level, unless I change those.
- An intake exactly at the dry season level isn't flagged, but gets a caution, as does any within the margin.
- An intake below the known layers, whether recorded, tried or suggested, gets a caution after any flag or other caution about its water level. "? Water may be perched" comes last of all.
- The known layers end at "Unknown below", which goes by both parts between a pair.

### The screen
- The red line has one row, and counts every flagged pump, even those whose names don't fit.
- The picture rounds a boundary to an eighth of a row, and draws two touching layers of one material as one stretch. The panel gives the exact depths.
- Clay is green, sand is yellow and rock is gray.
- Where there's a pair, the legend lists `░` and leaves out the word "season".
- An intake hides the bar that ends a short well's bore, if they share a row.
- While a pair is being linked, the picture shows its links alone. Otherwise it hides them.
- The height axis labels multiples of 1, 2 or 5 times a power of ten, each at the upper edge of its row.
- A water line gives way to a boundary that's in the same cell. Where it runs along one, it takes a cell after every few, so that both can be followed.
- Wells are drawn to scale, except that close ones are moved apart. If there are too many for the screen, as six are at 80 columns, they're evenly spaced and the picture scrolls.
- Unless it's zoomed, the picture goes deep enough to show every flagged intake, even a tried one far below a well that dries up.

### Forms, undo and saving
- A new well's position is left blank if a well is already where the trial well stands. Otherwise the first thing that's typed or pasted in it replaces it, unless a key for erasing or moving the cursor was pressed in it first, even one that had no effect. Leaving the field and coming back changes nothing.
- When Esc asks, `y` discards the answers, `n` or Esc returns to the form as it was, and other keys do nothing. It asks only if the answers differ from those that the form opened with.
- Discarding a form, or finishing one with nothing changed, leaves what can be redone. Undo and redo also put the trial well back where it was.
- The trial well's position, the pipes being tried and what can be undone or redone aren't saved.
- If Ctrl-C or a signal ends the program while a form for a well or the pipes is open, even while Esc asks, its answers aren't saved, and are printed on standard error. They're lost if the terminal itself is closed.
- A file that can't be read, or that something else has changed since it was opened, is never overwritten. A failed save is shown on the screen and tried again. If it still fails at the end, the wells are printed as JSON, and the exit code is 1.

# Reviews

## 2027-01-09, at e76028b
**No bug found.**

### What was tried
All of it was in the built program, on a terminal.
- **Water and pipes:** the ticket's wells, with blanks, wells that dry up, a valley and a second short well. At about 1,250 spots in 141 random surveys, the panel's ground, water and pipes matched a separate model, written in exact fractions.
- **Keys:** about 18,000 random ones in those surveys, with links, edits, deletions, undo, redo and resizing. Nothing panicked, and every file opened again. Screens from 1 by 1 to 500 by 150.
- **Edits:** adding, moving and deleting wells in and around a pair, taking `short` out, changing layers, and undoing each.
- **Typing:** decimal commas, units, ranges, pasted lines, names in other scripts, and a name of 3,000 letters. Each was read rightly or refused.
- **Files:** empty, cut short, doubled, nested, misspelled, or another program's JSON, which were all refused. Symbolic links, a missing folder, a file emptied or deleted while in use, two copies at once, four signals and a closed terminal. No finished change was lost without a warning.
- **Size:** the greatest heights, depths and positions, and a well of 500 layers. With a pair around 1,000 wells of 30 layers, a key takes about 0.1 s.

### For the owner to decide
These follow the ticket, README.md or NOTES.md, but could hurt a user. The worst is first. The wells are School, Garden and Post, from the ticket on perched water.
1. **A short well at the end of the line still shortens the pipes, with no warning.** Delete Post. At 270 m, 4 pipes (12 m) are "Under water all year", though School's dry season water is 23.2 m below the ground there. That's the ticket's complaint, and its case 6 asks for it. Should a gap beside such a well get a caution?
2. **A blank at a full well takes a flag away.** Leave both of Post's levels blank, and try 1 pipe at 270 m. It gets "? Can't tell if it runs dry" and no red line, though 3 m is above both neighbors' water in both seasons. It's flagged if Garden isn't marked short. NOTES.md asks about this too.
3. **A blank at a short well hides the boreholes' water.** Leave both of Garden's levels blank. At 270 m, 4 pipes get only "? Can't tell if it runs dry", though the boreholes put the water at 21.85 m, and no figure for Garden could make it shallower. Should an intake above either known line be flagged? That would settle 2 as well.
4. **A short well that dries up leaves no number of pipes beside it.** Make Garden's dry season level `dry`. At 270 m, the water is "over 21.85 m" and the pipes are unknown, though both boreholes have levels. NOTES.md asks about this too.
5. **An edit can leave links on other layers, with no notice.** Change School's layers to `clay 24, sand 33, clay 40, sand 45, rock 48`. The materials are in the same order, so every link stays by its number. The sand that ends at 33 m is now linked to Post's upper sand, and was linked to its lower one.
6. **A small screen can hide a caution.** At 80 by 15, trying 4 pipes at Garden shows "Intake, 4 pipes", and cuts off "? Below the known layers". Only a `…` in the border says that there's more.

## 2027-01-09, at e6ccfe2
**One small bug found, in the picture.** No wrong figure, lost work or panic was seen.

### The bug
**On a terminal with 16 colors, expected sand is drawn in the color of recorded sand, and its `░` can't be seen.**
- **Input:** run `TERM=xterm tmp/main FILE` at 80 by 24, with `COLORTERM` unset. `TERM=screen` and `TERM=linux` do the same. Enter School, Garden and Post from the ticket on perched water, with their links, but give Garden `clay 3, sand 5, short`, wet 4, dry 4.5 and an intake of 4.8.
- **Right answer:** the sand that's expected below Garden's hole, at 5–12 m and 21.5–31 m, is pale and shows `░`. README.md and NOTES.md both say so, rule 10 says that nothing expected passes for a record, and README.md asks only for a UTF-8 terminal.
- **What it did:** those cells are `░` in bright yellow on bright yellow, so they're a plain block of the color that recorded sand has. Only the missing dots set them apart, and the intake's `▼` covers the bar at the end of the bore. So 2 m of recorded sand looks like 9 m. The panel's words are right. With 256 colors or `NO_COLOR`, the `░` shows.
- **On the same terminals,** clay's `-` is red on red, a flagged intake's `!` has the same red behind it as clay, and clay that tapers has the same shade as clay that doesn't, though README.md says that it's different.

### What was tried
All of it was in the built program, on a terminal, and looks where the review above didn't.
- **Layers:** at about 1,700 spots in 150 random surveys, with splits, tapers and pairs, the panel's materials, order, tapers and expected marks matched a separate model. Depths were compared to about 3 cm.
- **The picture:** about 105,000 cells beside real wells' bores, zoomed and not, matched the records, going by the axis labels and the colors drawn in full color.
- **Links and edits:** after each of about 1,050 rounds of linking, editing, moving, adding, deleting, undo and redo, the saved wells' layers and links matched a model of NOTES.md. So did the refusals and the count in the "removed" notice. The same keys sent in one burst gave the same file and screen.
- **Panics:** a panic in the view doesn't end the program, so the output was searched for one. About 45,000 random keys, with paging, editing keys and pastes, on screens of 44 to 120 columns, gave none.
- **Files:** ones saved by two older builds, a byte order mark, an unknown field, control characters in a name, a file name of 255 letters, a folder and `-`. A save keeps the file's permissions.
- **The terminal:** Ctrl-Z and then `fg` or `kill` with a form open, redirected input and output, and lists of layers that scroll.

### For the owner to decide
The six cases above are still open. These three are smaller.
1. **An intake hides the bar that ends a short well's bore,** when they share a row. The ticket's Garden shows no bar at 24, 30, 40 or 50 rows. A dug well's intake is usually near its bottom, so this will be common.
2. **Typing a new well's position adds to the one that's filled in.** With the trial well at 270 m, press `a`, give a name, and type `450`. The well is saved at 270450 m. The form and the picture show it, but nothing warns.
3. **A point between thousands is read as a decimal point if the number ends in 0.** A ground height of `1.130` is taken as 1.13 m, though it has three decimals. For Garden, that gives 4 pipes at 270 m in place of 9. The picture makes the slip plain.

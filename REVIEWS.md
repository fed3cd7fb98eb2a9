# Reviews

## 2027-01-09, at e76028b
**No bug found.**

### What was tried
All of it was in the built program, on a terminal.
- **Water and pipes:** the ticket's wells, with blanks, wells that dry up, a valley and a second short well. At about 1,250 spots in 141 random surveys, the panel's ground, water and pipes matched a separate model, written in exact fractions.
- **Keys:** about 18,000 random ones in those surveys, with links, edits, deletions, undo, redo and resizing. Nothing panicked, and every file opened again. Screens from 1 by 1 to 500 by 150.
- **Edits:** adding, moving and deleting wells in and around a pair, taking `short` out, changing layers, and undoing each.
- **Typing:** decimal commas, units, ranges, pasted lines, names in other scripts, and a name of 3,000 letters. Each was read rightly or refused.
- **Files:** empty, cut short, doubled, nested, misspelled, or another program's JSON, which were all refused. Symbolic links, a missing folder, a file emptied or deleted while in use, two copies at once, four signals and a closed terminal. No finished change was lost without a warning.
- **Size:** the greatest heights, depths and positions, and a well of 500 layers. With a pair around 1,000 wells of 30 layers, a key takes about 0.1 s.

### For the owner to decide
These follow the ticket, README.md or NOTES.md, but could hurt a user. The worst is first. The wells are School, Garden and Post, from the ticket on perched water.
1. **A short well at the end of the line still shortens the pipes, with no warning.** Delete Post. At 270 m, 4 pipes (12 m) are "Under water all year", though School's dry season water is 23.2 m below the ground there. That's the ticket's complaint, and its case 6 asks for it. Should a gap beside such a well get a caution?
2. **A blank at a full well takes a flag away.** Leave both of Post's levels blank, and try 1 pipe at 270 m. It gets "? Can't tell if it runs dry" and no red line, though 3 m is above both neighbors' water in both seasons. It's flagged if Garden isn't marked short. NOTES.md asks about this too.
3. **A blank at a short well hides the boreholes' water.** Leave both of Garden's levels blank. At 270 m, 4 pipes get only "? Can't tell if it runs dry", though the boreholes put the water at 21.85 m, and no figure for Garden could make it shallower. Should an intake above either known line be flagged? That would settle 2 as well.
4. **A short well that dries up leaves no number of pipes beside it.** Make Garden's dry season level `dry`. At 270 m, the water is "over 21.85 m" and the pipes are unknown, though both boreholes have levels. NOTES.md asks about this too.
5. **An edit can leave links on other layers, with no notice.** Change School's layers to `clay 24, sand 33, clay 40, sand 45, rock 48`. The materials are in the same order, so every link stays by its number. The sand that ends at 33 m is now linked to Post's upper sand, and was linked to its lower one.
6. **A small screen can hide a caution.** At 80 by 15, trying 4 pipes at Garden shows "Intake, 4 pipes", and cuts off "? Below the known layers". Only a `…` in the border says that there's more.

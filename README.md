# Between the Boreholes

A full-screen terminal program that joins the layers found in neighboring wells into a cross section. Slide a trial well across it to see the depths that a new well would probably meet, and how many pipes its pump needs.

    stet build
    tmp/main village.json

Press `x` for an example village, or `a` to add your own first well. Every change is saved in the file. It needs a UTF-8 terminal, and is best at 80 by 24 or larger.

## Using it
1. **Add each well** with `a`: its position along the line, its ground height, its water levels and its pump's intake, all in metres. List its layers from the top, each with the depth at which it ends, as in `clay 4.5, sand 12, rock 30`.
2. **Link the layers** that you believe are the same, with `l`. Pick one in each well with the arrows, and press Space. A layer can be linked to several, if it splits. A layer with no link tapers away, and is drawn in a different shade.
3. **Slide the trial well** with ← and →. The panel gives the expected depths and the pipes needed, or the exact record when you're on a real well.

| Key | What it does |
|-|-|
| `←` `→` and `,` `.` | Slide the trial well by a step, or to the next whole metre |
| Tab, Shift-Tab and `g` | Go to the next or the previous real well, or to a position that you type |
| `↑` `↓` and `z` | Select a layer, and zoom in on it. `≡` marks layers in a real well that are too thin to draw |
| `+` `-` and `n` | Try more or fewer pipes, or go back to as many as are needed |
| `a` `e` `d` | Add, edit or delete a well |
| `l` | Link layers |
| `p` | Set the length of a pipe, and how far under water an intake should be |
| `u` and `q` | Undo, and quit |

A red line at the top names the pumps whose intakes are above the dry season water. In the picture, such an intake is a red `!`, and one that can't be checked is a `?`.

## What's proved
- At a real well, the forecast is exactly that well's record. The bands that fill a gap meet both wells' layers exactly, with no hole or overlap. Every link gets a band, and only layers with no link taper.
- No two links cross, even in a file that was edited by hand. A link is refused just when it would cross another or join different materials, and then nothing changes.
- There's a forecast at every position from the first well to the last, and at no other.
- Between two wells, the dry season level is the straight line between theirs, rounded to the deeper centimetre.
- Every intake above the dry season level is found, at a real well or at the trial well.
- The pipes needed are the fewest, and at least one, that reach the margin below the dry season level.

## What's only tested
Putting all of that on the screen is only tested: the picture is compared cell by cell with the notes of generated wells, and the red line is checked after random keys on screens of many sizes. So are the layers' depths, the ground height and the wet season level between wells, the forms, which links an edit keeps, undo and saving. Saving is tried on a failing disk, and by two copies at once.

That each layer ends below the one above it, and that the dry season level isn't above the wet one, is checked at run time whenever a well is typed in or read.

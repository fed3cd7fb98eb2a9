# Between the Boreholes

A full-screen terminal program that joins the layers found in neighboring wells into a cross section. Slide a trial well across it to see the depths that a new well would probably meet, and how many pipes its pump needs.

    stet build
    tmp/main village.json

Press `x` for an example village, or `a` to add your own first well. Every change is saved in the file. It needs a UTF-8 terminal, and is best at 80 by 24 or larger.

## Using it
1. **Add each well** with `a`: its position along the line, its ground height, its water levels and its pump's intake, all in metres. List its layers from the top, each with the depth at which it ends, as in `clay 4.5, sand 12, rock 30`. If it's empty in the dry season, type `dry` for that level.
2. **Link the layers** that you believe are the same, with `l`. Pick one in each well with the arrows, and press Space. A layer can be linked to several, if it splits. A layer with no link tapers away, and is drawn in a different shade.
3. **Slide the trial well** with ← and →. The panel gives the expected depths and the pipes needed, or the exact record when you're on a real well.

| Key | What it does |
|-|-|
| `←` `→` and `,` `.` | Slide the trial well by a step, or to the next whole metre |
| Tab, Shift-Tab and `g` | Go to the next or the previous real well, or to a position that you type |
| `↑` `↓` and `z` | Select a layer, and zoom in on it. `≡` marks layers in a real well that are too thin to draw |
| `+` `-` and `n` | Try more or fewer pipes, or go back to as many as are needed |
| `a` `e` `d` | Add, edit or delete a well |
| Esc | Leave a form. If you've changed a well's or the pipes' answers, it asks first |
| `l` | Link layers |
| `p` | Set the length of a pipe, and how far under water an intake should be |
| `u` `r` and `q` | Undo, redo what was undone, and quit |

A red line at the top names the pumps whose intakes are above the dry season water. In the picture, such an intake is a red `!`, and one that can't be checked is a `?`.

## What's proved
The proofs cover the figures, up to where they're handed to the screen or the file. Most are about calls that finish, so they don't rule out a panic.

**The ground**
- At a real well, the forecast is exactly that well's record. The bands that fill a gap meet both wells' layers exactly, with no hole or overlap. Every link gets a band, and only layers with no link taper.
- Between two wells, each predicted layer is cut from one of those bands, with its material, its taper and its depths to the nearest centimetre. The layers leave no hole from the ground down to the line between the wells' bottoms, and only a band that's under a centimetre thick there can be left out.
- The ground height is the straight line between the two wells', to the nearest centimetre. So is each season's water level, but rounded to the deeper centimetre, and unknown if either well's is blank. Beside a well that dries up, the line starts from that well's bottom, and only says that the water is over that depth.
- There's a forecast at every position from the first well to the last, and at no other.

**Links and edits**
- No two links cross, and none is counted twice. A link is refused just when it would cross another or join different materials, and then nothing changes.
- Linking and unlinking change only that one link. Adding or deleting a well changes no other well, and removes only the links in the gaps that it changes.
- Editing a well changes no other well. If it keeps its place in the line, only the links on either side of it can change.
- A form that's refused changes nothing, and one that leaves fewer links leaves a notice.
- A change that's made by a form, a deletion, a link or loading the example keeps the version before it, and undo brings back the latest one that was kept.
- Redo brings back the version that the latest undo replaced, so undo and then redo leaves the wells, links and pipe settings as they were. A change ends what can be redone, and a form or a link that's refused doesn't.

**Pumps**
- The list of names for the red line has every pump whose intake is above the dry season level or the wet one, at a real well or at the trial well, and no others. That includes every pump in a well that dries up, and one beside it that's at or above the "over" figure.
- At a well that dries up, or in a gap beside it, no number of pipes is given, and no intake is judged to be under water.
- The pipes needed are the fewest that reach the margin below the dry season level. They end below that level even if the margin is 0. With no dry season level, no number is given. They may be longer than the well is deep, and the caution for that is only tested.

**Saving**
- A save counts as made only if writing the file succeeded. No code but the opening and the saving touches a file.

## What's only tested
- **The picture** is compared cell by cell with generated wells: the height axis, each well's layers, bore and water, the ground and the water between wells, every intake, the ends of the links, and the blank beyond the outermost wells. The spacing of the wells is checked on generated lines.
- **The red line and the panel.** Their words and colors are checked for each kind of water record, and the red line also after random keys on screens of many sizes. Each layer's row, the cautions for pipes and intakes that go below the known layers, and that no such intake is called "Under water all year", are checked on generated wells. The red line cuts off names that don't fit, and a screen of under 24 rows may cut off the bottom of the panel.
- **The bands:** the order of layers that have no link, and how a layer that splits is shared among its branches.
- **Editing:** reading the forms, which of a well's own links an edit keeps, what a move past another well does to the links, what the notices say, when Esc asks, that `n` keeps the form, that discarding one leaves what can be redone, and that each key runs the right command.
- **Saving:** that the file reads back as it was saved, that each change is saved or else reported, that a file which something else has changed is left alone, and that a form which is cut short is printed. It's tried on a failing disk, and by two copies at once.

## What's checked at run time
Whenever a well is typed in or read, each layer must end below the one above it, the dry season level can't be above the wet one, and a well that dries up can't have a dry season level, or a wet one below its last layer. A file, which may have been edited by hand, is also refused if its wells are out of order, or its links cross, repeat or don't join two layers of one material.

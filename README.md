# Between the Boreholes

A full-screen terminal program that joins the layers found in neighboring wells into a cross section. Slide a trial well across it to see the depths that a new well would probably meet, and how many pipes its pump needs.

    stet build
    tmp/main village.json

Press `x` for an example village, or `a` to add your own first well. Every change is saved in the file. It needs a UTF-8 terminal, and is best at 80 by 24 or larger.

## Using it
1. **Add each well** with `a`: its position along the line, its ground height, its water levels and its pump's intake, all in metres. List its layers from the top, each with the depth at which it ends, as in `clay 4.5, sand 12, rock 30`. If it stops short of the layers that deeper wells meet, end the list with `short`. If it's empty in the dry season, type `dry` for that level.
2. **Link the layers** that you believe are the same, with `l`. Pick one in each well with the arrows, and press Space. A layer can be linked to several, if it splits. A layer with no link tapers away, and is drawn in a different shade.
3. **Slide the trial well** with ← and →. The panel gives the expected depths and the pipes needed, or the exact record when you're on a real well.

| Key | What it does |
|-|-|
| `←` `→` and `,` `.` | Slide the trial well by a step, or to the next whole metre |
| Tab, Shift-Tab and `g` | Go to the next or the previous real well, or to a position that you type |
| `↑` `↓` and `z` | Select a layer, and zoom in on it. `≡` marks layers in a real well that are too thin to draw |
| `+` `-` and `n` | Try more or fewer pipes, or go back to as many as are needed |
| `a` `e` `d` | Add, edit or delete a well |
| Esc | Leave a form. If you've changed a well's or the pipes' answers, it asks first |
| `l` | Link layers |
| `p` | Set the length of a pipe, and how far under water an intake should be |
| `u` `r` and `q` | Undo, redo what was undone, and quit |

A red line at the top names the pumps whose intakes are above the dry season water. In the picture, such an intake is a red `!`, and one that can't be checked is a `?`.

### Short wells
A shallow well would pull its neighbors' deep layers up to its own bottom. If you list it as `clay 3, sand 10, short`, they pass beneath it instead. Two full wells with only short ones between them are a **pair**. While you're linking, Tab reaches a pair after its last gap, and you link its layers as you would neighbors'. A pair's link can't cross a chain of links through the short wells.

The upper part of the ground follows the short wells and their links. The lower part runs from one full well to the other, and keeps its heights. At a short well, the panel lists the record and then the layers that are expected below it. The picture ends the bore with a bar, and draws those layers pale, as `░`. The cautions there still go by the depth of the hole.

A short well often taps water that's perched far above what the boreholes reach. So in a gap between a pair, **each season's water level is the deeper of two:**
- the straight line between the two neighbors' levels
- the straight line between the two full wells' levels, at the same heights, as the deep layers go. It's measured down from the ground height that's shown, and rounded to the deeper centimetre.

A season is unknown if either neighbor or either full well leaves it blank. If one of them dries up, the dry season water is only "over" the deeper figure, and no number of pipes is given. The pipes needed, the remarks on a tried intake, the red line and the water lines all go by these levels. A real well, short or not, goes by its own record.

There's one limit: **a short well that isn't between a pair is treated like any other.** At the end of the line, it still pulls its neighbor's deep layers up, its water counts as much as a borehole's, and nothing is expected below it.

## What's proved
The proofs cover the figures, up to where they're handed to the screen or the file. Most are about calls that finish, so they don't rule out a panic.

**The ground**
- At a real well, the forecast begins with exactly that well's record. Only a short well between a pair has anything after that, and all of it is marked as below the hole. The depth that's handed to the cautions is the hole's.
- Everywhere, the layers leave no hole and don't overlap, from the ground down to the last.
- Outside a pair, the bands that fill a gap meet both wells' layers exactly, with no hole or overlap. Every link gets a band, and only layers with no link taper.
- In such a gap, each predicted layer is cut from one of those bands, with its material, its taper and its depths to the nearest centimetre. The layers leave no hole from the ground down to the line between the wells' bottoms, and only a band that's under a centimetre thick there can be left out.
- Between a pair, the upper part is cut in the same way, from a short well's layers and a full well's down to its lowest link. The lower part is the pair's own bands, less just those at the top that come only from layers above the wells' lowest links. Each ends at its height to the nearest centimetre, and all of it that's beneath the upper part or the hole is given. In a gap, the two parts share a layer just when they meet in one material and neither thins.
- The ground height is the straight line between the two neighbors', to the nearest centimetre. Outside a pair, so is each season's water level, but rounded to the deeper centimetre, and unknown if either well's is blank. Beside a well that dries up, the line starts from that well's bottom, and only says that the water is over that depth.
- In a gap between a pair, each season's level is the deeper of that one and the full wells', which keeps its height and is rounded to the deeper centimetre. It's unknown just when a neighbor or a full well leaves it blank, and the dry season's is otherwise "over" its figure just when one of them dries up.
- No water level in any gap is nearer the ground than the neighbors' line, and the wet season's is never below the dry season's.
- There's a forecast at every position from the first well to the last, and at no other.

**Links and edits**
- No two links between the same wells cross, none is counted twice, and none of a pair's crosses a chain through its short wells. When a well is added, edited or deleted, the chains and the edited well's own links are checked on every call, and it's only tested that this check never fails.
- A link is refused just when it would join different materials, cross another, or leave a pair's link crossing a chain, and then nothing changes.
- Linking and unlinking change only that one link.
- Adding, editing or deleting a well changes no other well. Any two of the others that are neighbors or a pair afterward have just the links that they had before, and a new well has none.
- A form that's refused changes nothing, and one that leaves fewer links leaves a notice.
- A change that's made by a form, a deletion, a link or loading the example keeps the version before it, and undo brings back the latest one that was kept.
- Redo brings back the version that the latest undo replaced, so undo and then redo leaves the wells, links and pipe settings as they were. A change ends what can be redone, and a form or a link that's refused doesn't.

**Pumps**
- The list of names for the red line has every pump whose intake is above the dry season level or the wet one, at a real well or at the trial well, and no others. That includes every pump in a well that dries up, and one beside it that's at or above the "over" figure.
- At a well that dries up, or in a gap beside it, no number of pipes is given, and no intake is judged to be under water.
- The pipes needed are the fewest that reach the margin below the dry season level. They end below that level even if the margin is 0. With no dry season level, no number is given. They may be longer than the well is deep, and the caution for that is only tested.
- In a gap between a pair, pipes are suggested or an intake is judged safe only if both full wells have a dry season level, and then they end below the line between those two.

**Saving**
- A save counts as made only if writing the file succeeded. No code but the opening and the saving touches a file.

## What's only tested
- **The picture** is compared cell by cell with generated wells: the height axis and its round labels, each well's layers, bore and water, where a short well's hole ends and what's expected below it, the ground between wells, the water lines and where they give way to a boundary, every intake, the ends of the links and which are shown, and the blank beyond the outermost wells. The spacing of the wells is checked on generated lines.
- **The red line and the panel.** Their words and colors are checked for each kind of water record, and the red line also after random keys on screens of many sizes. The rows of expected layers and the figures for water between a pair are checked on examples. Each layer's row, the cautions for pipes and intakes that go below the known layers, and that no such intake is called "Under water all year", are checked on generated wells. The red line cuts off names that don't fit, and a screen of under 24 rows may cut off the bottom of the panel.
- **The bands:** the order of layers that have no link, and how a layer that splits is shared among its branches. That depths between a pair are right to within a centimetre is checked against a slow model, on generated wells.
- **Editing:** reading the forms and `short`, which of a well's own links an edit or a move keeps, the order in which Tab reaches the wells, what the notices say, when Esc asks, that `n` keeps the form, that discarding one leaves what can be redone, and that each key runs the right command.
- **Saving:** that the file reads back as it was saved, that each change is saved or else reported, that a file which something else has changed is left alone, and that a form which is cut short is printed. It's tried on a failing disk, and by two copies at once.

## What's checked at run time
Whenever a well is typed in or read, each layer must end below the one above it, the dry season level can't be above the wet one, and a well that dries up can't have a dry season level, or a wet one below its last layer. A file, which may have been edited by hand, is also refused if its wells are out of order, or its links cross one another or a chain, repeat, or don't join two layers of one material in neighbors or a pair.

# Between the Boreholes

A full-screen terminal program that joins the layers found in neighboring wells into a cross section. Slide a trial well across it to see the depths that a new well would probably meet, and how many pipes its pump needs.

    stet build
    tmp/main village.json

Press `x` for an example village, or `a` to add your own first well. Every change is saved in the file. It needs a UTF-8 terminal, and is best at 80 by 24 or larger.

With only 16 colors, as with `TERM=xterm`, `screen` or `linux` and no `COLORTERM`, **the picture can't show which layers taper,** or the boundary between two layers of one material. The panel's "thins" still says which do. Linux's console has no pale backgrounds either, so there it's the `░` that marks what's expected.

## Using it
1. **Add each well** with `a`: its position along the line, its ground height, its water levels and its pump's intake, all in metres, with at most two decimals. The position starts as the trial well's, and typing replaces it. List its layers from the top, each with the depth at which it ends, as in `clay 4.5, sand 12, rock 30`. If it stops short of the layers that deeper wells meet, end the list with `short`. If it's empty in the dry season, type `dry` for that level.
2. **Link the layers** that you believe are the same, with `l`. Pick one in each well with the arrows, and press Space. A layer can be linked to several, if it splits. A layer with no link tapers away, and is drawn in a different shade if the terminal has more than 16 colors.
3. **Slide the trial well** with ← and →. The panel gives the expected depths and the pipes needed, or the exact record when you're on a real well.

| Key | What it does |
|-|-|
| `←` `→` and `,` `.` | Slide the trial well by a step, or to the next whole metre |
| Tab, Shift-Tab and `g` | Go to the next or the previous real well, or to a position that you type |
| `↑` `↓` and `z` | Select a layer, and zoom in on it. `≡` marks layers in a real well that are too thin to draw |
| `+` `-` and `n` | Try more or fewer pipes, or go back to as many as are needed |
| `a` `e` `d` | Add, edit or delete a well |
| Esc | Leave a form. If you've changed a well's or the pipes' answers, it asks first |
| `l` | Link layers |
| `p` | Set the length of a pipe, and how far under water an intake should be |
| `u` `r` and `q` | Undo, redo what was undone, and quit |

A red line at the top names the pumps whose intakes are above the dry season water. In the picture, such an intake is a red `!`, and one that can't be checked is a `?`.

### Short wells
A shallow well would pull its neighbors' deep layers up to its own bottom. If you list it as `clay 3, sand 10, short`, they pass beneath it instead. Two full wells with only short ones between them are a **pair**. While you're linking, Tab reaches a pair after its last gap, and you link its layers as you would neighbors'. A pair's link can't cross a chain of links through the short wells.

The upper part of the ground follows the short wells and their links. The lower part runs from one full well to the other, and keeps its heights. At a short well, the panel lists the record and then the layers that are expected below it. The picture ends the bore with a bar, and draws those layers pale, as `░`. The cautions there still go by the depth of the hole.

A short well often taps water that's perched far above what the boreholes reach. So in a gap between a pair, **each season's water level is the deeper of two:**
- the straight line between the two neighbors' levels
- the straight line between the two full wells' levels, at the same heights, as the deep layers go. It's measured down from the ground height that's shown, and rounded to the deeper centimetre.

If either neighbor or either full well dries up, the dry season water is only "over" the deeper figure. If one of them leaves a season blank, that level is unknown, but **a blank never hides a line that the others give:** the dry season water is then "over" the deepest line of either season that can still be worked out, if that's below the ground. An intake at or above an "over" figure is flagged, a deeper one can't be checked, and there's no number of pipes and no dry season line. The pipes needed, the remarks on a tried intake, the red line and the water lines all go by these levels. A real well, short or not, goes by its own record.

There's one limit: **a short well that isn't between a pair gives the same figures as any other.** At the end of the line, it still pulls its neighbor's deep layers up, its water counts as much as a borehole's, and nothing is expected below it. The records can't settle which water you'd meet beside it, so **the pipes needed there may be far too few.** In such a gap, every suggested or tried intake that isn't flagged gets "? Water may be perched", and none is called "Under water all year".

## What's proved
The proofs cover how the figures are worked out, and how the wells and links are changed. They don't cover reading what you type, acting on the well or link that you chose, or showing and saving the answers. Those are only tested. Most of the proofs also don't rule out a crash.

**The layers**
- Every position from the first well to the last gets a prediction, and no other does.
- A real well gives exactly its own record. Only a short well between a pair has layers below that, and they're all marked as expected.
- The ground height follows the straight line between the two neighbors, to the nearest centimetre.
- Everywhere, the layers leave no hole and don't overlap, from the ground down to the last.
- Outside a pair, each layer runs straight across the gap, keeps its material and meets the wells' records exactly. Every link joins its two layers, and only a layer with no link tapers.
- In such a gap, the depths are right to the nearest centimetre, down to the line between the wells' bottoms. A layer is left out only where it's under a centimetre thick.
- Between a pair, the upper part is filled in the same way, from all of a short well's layers, and a full well's down to the lowest that's linked to its short neighbor.
- The lower part has the layers that the pair would give alone, each ending at the same height, to the nearest centimetre. It skips the top ones that come only from above those lowest links. Of the rest, it gives all that's beneath the upper part or a short well's hole, and the first reaches up to meet that.
- In a gap, the two parts share a layer just when they meet in one material and neither thins.

**The water in a gap**
- Outside a pair, each season's level follows the straight line between the two neighbors' levels. Between a pair, it's the deeper of that line and the full wells'. Both are rounded to the deeper centimetre.
- A season has no such level just when one of those wells leaves it blank, and is then unknown. But between a pair, the dry season water is "over" the deepest of the two seasons' lines that can still be worked out, if that's below the ground.
- With no blank, the dry season water is given as "over" a figure just when one of those wells dries up. That well's bottom then stands in for its level.
- In a gap between a pair, an intake that's above the neighbors' line or the full wells', in either season, is flagged, whatever else is blank.
- No level is nearer the ground than the neighbors' line for its season, and the wet season's is never below the dry season's.
- The water is taken to be possibly perched just in a gap that's beside a short well and outside a pair. What the panel then says is only tested.

**Pumps**
- A real or a trial pump is flagged for the red line just when its intake is above a known water level, wet or dry, or it's at or above an "over" figure, or it's in a well that dries up. So where both levels are unknown, nothing is flagged.
- The pipes needed are the fewest that reach the margin below the dry season level. They end below that level even if the margin is 0. They may go deeper than the hole or the known layers, and the caution for that is only tested.
- Where the dry season level is unknown or only "over" a figure, or the well dries up, no number of pipes is given, and no intake is judged safe.
- In a gap between a pair, pipes that are suggested or judged safe end below the line between the full wells' dry season levels. That doesn't hold at a short well itself, which goes by its own record.

**Links and edits**
- No two links between the same wells cross, none is there twice, and none of a pair's crosses a chain through its short wells. When a well is added, edited or deleted, the chains and that well's own links are checked each time instead, and it's only tested that the check never fails.
- A link is refused just when it would join different materials, cross another, or leave a pair's link crossing a chain. Then nothing changes.
- Linking and unlinking change only that one link.
- Adding, editing or deleting a well changes no other well. Any two of the others that are neighbors or a pair afterward have just the links that they had before. A new well has none.
- A form that's refused changes nothing. One that lowers the count of links leaves a notice, but the counting is only tested.
- Every change made by a form, a deletion, a link or loading the example can be undone, the latest first.
- Undo and then redo leaves the wells, links and pipe settings as they were. A change ends what can be redone, and a form or a link that's refused doesn't.

**Saving**
- A save succeeds only if the file was written. Nothing but opening and saving touches a file.

## What's only tested
- **The picture** is compared cell by cell with generated wells: the height axis and its round labels, each well's layers, bore and water, where a short well's hole ends and what's expected below it, the ground between wells, the water lines and where they give way to a boundary, every intake, the ends of the links and which are shown, and the blank beyond the outermost wells. The spacing of the wells is checked on generated lines.
- **The colors,** as terminals with 256 and 16 are sent them: that each material, what's expected and a flag have backgrounds of their own, and that whatever shows in full color still shows on generated screens, except for the tapers in 16.
- **The red line and the panel.** Their words and colors are checked for each kind of water record, and the red line also after random keys on screens of many sizes. The rows of expected layers and the figures for water between a pair are checked on examples. Each layer's row, the cautions for pipes and intakes that go below the known layers, the warning of perched water, and that no intake with either is called "Under water all year", are checked on generated wells. The red line cuts off names that don't fit, and a screen of under 24 rows may cut off the bottom of the panel.
- **The layers:** the order of layers that have no link, and how a layer that splits is shared among its branches. That depths between a pair are right to within a centimetre is checked against a slow model, on generated wells.
- **Editing:** what typing does in each field, reading the forms and `short`, which of a well's own links an edit or a move keeps, the order in which Tab reaches the wells, what the notices say, when Esc asks, that `n` keeps the form, that discarding one leaves what can be redone, and that each key runs the right command.
- **Saving:** that the file reads back as it was saved, that each change is saved or else reported, that a file which something else has changed is left alone, and that a form which is cut short is printed. It's tried on a failing disk, and by two copies at once.

## What's checked at run time
Whenever a well is typed in or read, each layer must end below the one above it, the dry season level can't be above the wet one, and a well that dries up can't have a dry season level, or a wet one below its last layer. A file, which may have been edited by hand, is also refused if its wells are out of order, or its links cross one another or a chain, repeat, or don't join two layers of one material in neighbors or a pair.

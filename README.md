# Between the Boreholes

This program helps a hand pump mechanic to plan a new well. You type in the drillers' notes for a line of village wells, and link the layers that you believe are the same. The program draws the ground between the wells. At any spot, it tells you what a new well would probably meet and how many pipes its pump needs, and it flags any pump that would run dry.

It fills the terminal and reads single keys. The terminal must use UTF-8, and is best at 80 by 24 or larger.

## A worked example
Build the program, and start it with the name of a file that doesn't exist yet. Every change is saved in that file.

    stet build
    tmp/main village.json

1. **Add two wells.** Press `a`, and type School's answers, with Enter after each. Then press `a` again, and type Market's. All lengths are in metres, and each layer's number is the depth at which it ends.

   | Field | First well | Second well |
   |-|-|-|
   | Name | `School` | `Market` |
   | Position | `0` | `200` |
   | Ground height | `112` | `108` |
   | Layers | `clay 6, sand 15, rock 40` | `clay 4, sand 19, rock 36` |
   | Wet season water | `9` | `7` |
   | Dry season water | `14` | `12` |
   | Pump intake | `18` | Just press Enter, as it has no pump |

2. **Link their layers.** Press `l`, and then Space three times, to link the clay, the sand and the rock. Press Esc when it says "Linked 3 ↔ 3."
3. **Put the trial well 50 m from School.** Press `g`, type `50` and press Enter. The panel beside the picture shows these figures:

       Expected at               50 m
       Ground height            111 m
       Wet season water    8.5 m down
       Dry season water   13.5 m down
       Pipes needed           6 × 3 m
       Intake, 6 pipes      18 m down
       Under water all year
       ──────────────────────────────
       -- clay 0–5.5 m
       ·· sand 5.5–16 m
       ++ rock 16–39 m

       Unknown below 39 m

   So a well there would probably reach sand at 5.5 m and rock at 16 m. Its pump needs six pipes of 3 m, to put the intake at least 3 m under the dry season water.
4. **Try fewer pipes.** Press `-`, and five pipes get "? Less than 3 m under water". Press it again, and four get "! ABOVE DRY SEASON WATER". Press `q` to quit.

To explore a larger village without typing it in, start with another new file and press `x`.

## Using it
| Key | What it does |
|-|-|
| `←` `→` and `,` `.` | Slide the trial well by a step, or to the next whole metre |
| Tab, Shift-Tab and `g` | Go to the next or the previous real well, or to a position that you type |
| `↑` `↓` and `z` | Select a layer, and zoom in on it. `≡` marks layers in a real well that are too thin to draw |
| `+` `-` and `n` | Try more or fewer pipes, or go back to as many as are needed |
| `a` `e` `d` | Add, edit or delete a well |
| Esc | Leave a form. If you've changed a well's or the pipes' answers, it asks first |
| `l` | Link layers |
| `p` | Set the length of a pipe, and the margin, which is how far under water an intake should be |
| `u` `r` and `q` | Undo, redo what was undone, and quit |

**Wells.** A length can have at most two decimals. A new well's position starts as the trial well's, and typing replaces it. Leave a water level blank if you don't know it, and type `dry` for the dry season level if the well is empty then. On a real well, the panel gives its exact record.

**Links.** Pick a layer in each well with the arrows, and press Space to link or unlink them. They must be of one material. Tab moves on to the next two wells. A layer can be linked to several, if it splits. A layer with no link tapers away, and the panel says that it "thins".

**Water.** In the gap between two neighboring wells, each season's level follows the straight line between theirs, and is unknown if either leaves it blank. If one of them dries up, its bottom stands in for its level, and the dry season water is only "over" that figure. An intake at or above an "over" figure is flagged, and a deeper one can't be checked. Without an exact dry season level, there's no number of pipes, and no dry season line in the picture.

**Flags and cautions.** A red line at the top names the pumps whose intakes are above the dry season water. In the picture, such an intake is a red `!`, and one that can't be checked is a `?`. Pipes and intakes that go below the known layers get a caution, and are never called "Under water all year".

### Short wells
A shallow well would pull its neighbors' deep layers up to its own bottom. If you end its layers with `short`, as in `clay 3, sand 10, short`, they pass beneath it instead. Two full wells with only short ones between them are a **pair**. While you're linking, Tab reaches a pair after its last gap, and you link its layers as you would neighbors'. A pair's link can't cross a chain of links through the short wells.

Between a pair, the ground has two parts:
- The upper part follows the short wells and their links. It has all of a short well's layers, and a full well's down to the lowest that's linked to its short neighbor.
- The lower part runs from one full well to the other, at the heights that it would have without the short wells. It skips the top layers that come only from above those lowest links. Of the rest, only what's beneath the upper part is shown, and the first reaches up to meet that. In a gap, if the two parts meet in one material and neither thins, they're one layer.

At a short well, the panel lists the record and then the layers that are expected below it. The picture ends the bore with a bar, and draws those layers pale, as `░`. The cautions there still go by the depth of the hole.

A short well often taps water that's perched far above what the boreholes reach. So in a gap between a pair, **each season's water level is the deeper of two lines:**
- One is the straight line between the two neighbors' levels.
- The other is the straight line between the two full wells' levels, which keeps its heights as the deep layers do. It's measured down from the ground height that's shown.

If any of those wells dries up, the dry season water is only "over" the deeper figure. If one of them leaves a season blank, that level is unknown, but **a blank never hides a line that the others give.** With no dry season level, that water is "over" the deepest line of either season that can still be worked out, if that's below the ground. The pipes needed, the remarks on a tried intake, the red line and the water lines all go by these levels. A real well, short or not, goes by its own record.

## Limits
- **A short well that isn't between a pair gives the same figures as any other.** At the end of the line, it still pulls its neighbor's deep layers up, its water counts as much as a borehole's, and nothing is expected below it. The records can't settle which water you'd meet beside it, so **the pipes needed there may be far too few.** In such a gap, every suggested or tried intake that isn't flagged gets "? Water may be perched", and none is called "Under water all year".
- Where both water levels are unknown and there's no "over" figure, no intake is flagged.
- The red line cuts off names that don't fit, and a screen of under 24 rows may cut off the bottom of the panel, even a caution.
- A layer that tapers is drawn in a different shade. With only 16 colors, as with `TERM=xterm`, `screen` or `linux` and no `COLORTERM`, **the picture can't show which layers taper,** or the boundary between two layers of one material. The panel's "thins" still says which do. Linux's console has no pale backgrounds either, so there it's the `░` that marks what's expected.

## What's proved
These statements are proved for any wells and links. They're about how the figures are worked out and how your records are changed, and not about what's really underground. They don't cover reading what you type, acting on the well or link that you chose, or showing and saving the answers, which are only tested. Most of the proofs also don't rule out a crash.

**The layers**
- You get a prediction everywhere from the first well to the last, and nowhere else.
- A real well gives exactly what its driller recorded. Only a short well between a pair has layers below that, and they're marked as expected.
- The layers never leave a hole or overlap.
- The ground height runs straight from one well to the next. Outside a pair, so does each layer, to the nearest centimetre. Linked layers join, only a layer with no link tapers, and none is left out unless it's under a centimetre thick.
- Between a pair, the upper and lower parts are put together as "Short wells" describes.

**The water and the pumps**
- Between wells, the water levels follow the rules above, and are rounded to the deeper centimetre. No level is put higher than the neighbors' line for its season, and the wet season's is never below the dry season's.
- A real or a trial pump is flagged for the red line if its intake is above a known level of either season, is at or above an "over" figure, or is in a well that dries up. No other pump is. In a gap between a pair, an intake above either line is flagged, whatever else is blank.
- The pipes needed are the fewest that reach the margin below the dry season level, and they end below that level even if the margin is 0. They may be too long for the hole, and the caution for that is only tested.
- In a gap between a pair, the pipes needed also end below the full wells' dry season line. That doesn't hold at a short well itself.
- Without an exact dry season level, you're given no number of pipes, and no intake is judged safe.
- An intake is judged to be under water all year only if it reaches the margin, is within the known layers, and isn't in a gap beside a short well outside a pair.

**Your work**
- Links between the same two wells never cross or repeat, and a pair's link never crosses a chain. When a well is added, edited or deleted, part of this is checked each time instead, as the last section says.
- A link is refused just when it would make such a crossing or join different materials, and then nothing changes.
- Linking or unlinking changes only that link. Adding, editing or deleting a well changes no other well, and the others keep their links wherever they can still be linked. A new well has none.
- A form that's refused changes nothing. One that leaves fewer links gives a notice, though the counting is only tested.
- Every change made by a form, a deletion, a link or loading the example can be undone, the latest first. Redo brings the wells, links and pipe settings back exactly. A new change ends what can be redone, and one that's refused doesn't.
- A save counts as done only if the file was written, and nothing but opening and saving touches a file.

## What's only tested
- **The picture** is compared cell by cell with generated wells. That covers the height axis, each well's layers, bore and water, what's expected below a short well, the ground between wells, the water lines, the intakes, the links and the blank beyond the outermost wells. The spacing of the wells is checked too.
- **The colors** are checked as terminals with 256 and 16 are sent them. Each material, what's expected and a flag have backgrounds of their own, and whatever shows in full color still shows, except for the tapers in 16.
- **The red line and the panel** are read back from the screen, on examples, on generated wells and after random keys. That covers their words and colors, the rows of layers, and which cautions are given and in what order. The worked example above is one of these tests.
- **Some details of the layers** are checked on examples: the order of those with no link, and how one that splits is shared among its branches. That depths between a pair are right to within a centimetre is checked against a separate, slow calculation.
- **Editing** is tested by typing. That covers each form and field, which of a well's own links an edit or a move keeps, the order in which Tab reaches the wells, the notices, when Esc asks and what follows, and that each key runs the right command.
- **Saving** is tried on a failing disk, and by two copies at once. The tests check that the file reads back as it was saved, that each change is saved or else reported, that a file which something else has changed is left alone, and that a form which is cut short is printed.

## What's checked as it runs
Whenever a well is typed in or read, each layer must end below the one above it, and the dry season level can't be above the wet one. A well that dries up can't have a dry season level, or a wet one below its last layer.

A file may have been edited by hand. So it's also refused if its wells are out of order, or if its links cross one another or a chain, repeat, or don't join two layers of one material in neighbors or a pair.

When a well is added, edited or deleted, the rules on crossing and repeating are checked each time for the chains and for that well's own links, in place of a proof. It's only tested that this check never fails.

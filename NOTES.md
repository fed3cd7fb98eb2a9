# Notes

## Open questions
- **How are pipes counted?** The spec gives no pipe length or intake depth. We assume 3 m pipes, counted from the ground, and an intake at least 3 m below the dry season level, since pumping lowers the water. Both can be changed.
- **How exact can a drawing in a terminal be?** The picture rounds a boundary to an eighth of a row, so the panel beside it gives the recorded depths to the centimetre.
- **Where does a layer that disappears end?** We taper it over the whole gap, to nothing at the next well. That includes a deep layer that the next well may just have been too shallow to reach.

## Rules that must always hold
1. At each real well, the drawing shows exactly the depths in the driller's notes.
2. Links never cross. One that would is refused, and nothing changes.
3. Nothing is predicted beyond the outermost wells.
4. A pump intake above the dry season water level is always flagged.
5. The number of pipes that I'm told to bring reaches below the dry season water level.
6. What I've typed in is never lost without my being told.

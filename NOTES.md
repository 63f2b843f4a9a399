# Notes

## Open questions
- **What is "physically impossible"?** SPEC.md gives no figures. Besides a run that hits itself or doesn't close, we refuse a bay length, width or lift height under 0.05 m (a tube's thickness) or over 6.4 m (a full 21 ft tube), more than 1,000 lifts, and more than 100,000 bays and returns. These catch slips such as `24` for `2.4`. They're the constants at the top of src/scaffold.stet.
- **Should the gap between two corners be measured diagonally?** We measure the 0.05 m square to the walls. So `2@1 L 2@1 L 2.04@1 L 1.96@1` is refused, though its nearest standards are 0.04 m apart both ways and so 0.057 m apart in a straight line. Measuring diagonally would give it a list, with 7 mm between those tubes.
- **Should tall standards be broken down into stock lengths?** SPEC.md calls a standard one pole, so each is listed once at its full height, even where that takes several tubes.
- **Can a job have several separate runs?** We take a job to be one run. The notation doesn't place runs relative to each other, so it couldn't tell what two of them share.

## Rules that must always hold
1. A standard or a transom that bays share is on the list exactly once: along a wall, at a corner, and where the run closes.
2. Nothing is missing. Every bay has its standards, and its ledgers and transoms at every lift.
3. Where a tall bay meets a short one, their standards are tall enough for the taller.
4. A scaffold that runs into itself, or is said to close and doesn't, gets no list.
5. A job with a mistake gets an error that points to the spot, and nothing that I could load from.

## Other rules
- Only one mistake is reported. Mistakes in the writing come first, then a return that lacks a bay on one side, then a run that doesn't close, and then a run that hits itself.
- A number that's left out is reported at whatever stands in its place. In `2.4@ 2@3` that's the second bay's `2`, since a number belongs with the `@` or `x` that it touches.
- An error offers only what could be written at its spot.
- A line ends at LF, CR LF or a lone CR, and a column counts characters. A byte-order mark at the start is ignored, however the job is given.
- Outside comments, the notation is ASCII. A comment may hold any bytes, but a Unicode line break ends it and is refused, so that it can't hide the bays that follow.

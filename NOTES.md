# Notes

## Open questions
None. The owner has settled the earlier ones: the limits stay, the gap is measured square to the walls, and a job is one run. The questions in REVIEWS.md are settled too.

## Rules that must always hold
1. A standard or a transom that bays share is on the list exactly once: along a wall, at a corner, and where the run closes.
2. Nothing is missing. Every bay has its standards, and its ledgers and transoms at every lift that it has. A corner bay has them all.
3. Where a tall bay meets a short one, their standards are tall enough for the taller.
4. A scaffold that runs into itself, even under an open bay, or is said to close and doesn't, gets no list.
5. A job with a mistake gets an error that points to the spot, and nothing that I could load from.
6. No piece comes up short. Every standard's tubes reach its full height, and every ledger and transom is one tube with its 0.2 m to spare, all in lengths that the yard has.
7. The load is exactly the tubes and fittings of the listed parts, with shared pieces loaded once.
8. A job that the stock can't build gets an error at the spot, and nothing to load from.
9. A bay's standards stand on the ground and reach its top lift, whichever lift it starts at.
10. Ranges of lifts don't change the list of a job that has none.
11. If I end the run as an error about its layout tells me to, the layout passes.
12. No error asks me for a tube that a stock may not have.

## Other rules
- Only one mistake is reported. Mistakes in the writing come first, then a return that lacks a bay on one side, then a run that doesn't close, then a run that hits itself, then a stock that's too short for the transoms, and last one that's too short for a ledger.
- A number that's left out is reported at whatever stands in its place. In `2.4@ 2@3` that's the second bay's `2`, since a number belongs with the `@` or `x` that it touches.
- Each number of a range of lifts is checked as a lone one is, from left to right, so `2.4@-5` points to the `-` and `2.4@5-0` to the `0`. If both are fine but the first is above the second, the error points to the first.
- In the stock, a `(` or `)` that's left out is reported in the same way, so `stock (3 1.5 2.4@2` points to the `2.4`. An empty `stock ()` points to the `)`, and a stock of too many lengths to the 21st.
- A length that's too large is told the limits, however many digits it has. If it also has a digit other than 0 past the third decimal, it's told about its decimals instead.
- An error offers only what could be written at its spot.
- An opening of any size gets a list, and a tube's spare length isn't checked for room.
- An open run needs no end mark, so a line that a terminal has cut is read as it arrives.
- No run starts with a return, even a closed one.
- A run that already has 100,000 bays and returns isn't offered `L close` or `R close`, since the return would take it past the limit.
- A run that ends in a return is told that it "needs a bay or `close` after it" whether or not it would close, since its layout hasn't been looked at yet.
- A line ends at LF, CR LF or a lone CR, and a column counts characters. A byte-order mark at the start is ignored, however the job is given.
- Outside comments, the notation is ASCII. A comment may hold any bytes, but a Unicode line break ends it and is refused, so that it can't hide the bays that follow.
- An error calls a bad byte "a byte that isn't UTF-8", however the job is given. A real U+FFFD, or one of U+10FE80 to U+10FEFF, gets those words too. Any other character that isn't printable ASCII is named by its number.

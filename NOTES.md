# Notes

## Rules that must always hold
1. A standard or a transom that bays share is on the list exactly once: along a wall, at a corner, and where the run closes.
2. Nothing is missing. Every bay has its standards, and its ledgers and transoms at every lift that it has. A corner bay has them all.
3. A standard stands on the ground and reaches the top lift of the tallest bay that it carries, whichever lifts those bays start at.
4. A job that has a mistake or can't be built gets an error that points to the spot, and nothing that I could load from. That includes a scaffold that runs into itself, even under an open bay, one that's said to close and doesn't, and one that the stock can't build.
5. No piece comes up short. Every standard's tubes reach its full height, and every ledger and transom is one tube with its 0.2 m to spare, all in lengths that the yard has.
6. The load is exactly the tubes and fittings of the listed parts.
7. I can take an error's advice. If I end the run as an error about its layout tells me to, the layout passes, and no error asks me for a tube that a stock may not have.

## Other rules
- Only one mistake is reported. Mistakes in the writing come first, then a return that lacks a bay on one side, then a run that doesn't close, then a run that hits itself, and last a stock that's too short.
- A number, or a stock's `(` or `)`, that's left out is reported at whatever stands in its place. A number belongs with the `@` or `x` that it touches, so `2.4@ 2@3` points to the second bay's `2`, and `stock (3 1.5 2.4@2` to the `2.4`.
- An empty `stock ()` points to the `)`, and a stock of too many lengths to the 21st.
- Each number of a range of lifts is checked as a lone one is, from left to right, before the two are compared. So `2.4@-5` points to the `-`, and `2.4@5-0` to the `0`.
- A length that's too large is told the limits, however many digits it has. If it also has a digit other than 0 past the third decimal, it's told about its decimals instead.
- An error offers only what could be written at its spot. So a run that already has 100,000 bays and returns isn't offered `L close` or `R close`.
- No run starts with a return, even a closed one.
- A run that ends in a return is told that it "needs a bay or `close` after it" whether or not it would close, since its layout hasn't been looked at yet.
- An opening of any size gets a list, and a tube's spare length isn't checked for room.
- A line ends at LF, CR LF or a lone CR, and a column counts characters. A byte-order mark at the start is ignored, however the job is given.
- Outside comments, the notation is ASCII. A comment may hold any bytes, but a Unicode line break ends it and is refused, so that it can't hide the bays that follow.
- An error calls a bad byte "a byte that isn't UTF-8", however the job is given. A real U+FFFD, or one of U+10FE80 to U+10FEFF, gets those words too. Any other character that isn't printable ASCII is named by its number.

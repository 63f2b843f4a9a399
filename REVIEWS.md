# Reviews

## 2027-01-06, at cfacca8

**No bug found.** Tried on the built program:

- 20,000 random jobs against a new piece-by-piece model, comparing the whole list or the error's line and column. They had open bays, inside and outside corners, runs that close at a corner or along a wall, misses of 1, 49 and 50 mm, and stocks. A damaged copy of each never crashed, or gave both a list and an error.
- 12,000 standards, from stocks of up to 20 close lengths with many ties, against an exhaustive search.
- 3,000 random jobs with nested repeats, against the same jobs written out.
- About 100 odd jobs by hand: limits, missing spaces and numbers, commas, dashes, comments that look like bays, bad UTF-8, UTF-16, and a million nested brackets. The largest jobs took about 0.3 s.
- Links, slow pipes, odd file names, a full or closed output, and its own list piped back in.

### For the owner to decide

These follow the documented rules, but could hurt a user. Worst first:

1. **An opening of any size gets a list.** `20x2.4@5-5` is 48 m of standards with nothing joining them below 10 m, and it gets no beams, braces or warning. README.md says that what a scaffold can bear isn't checked, but the list and `--help` don't. Should it warn, or refuse?
2. **The weight isn't the whole truck's.** `stock (6.4 3 1.5) 4x2.4@3` ends with `Weight: 786 kg`. Only README.md says that boards, braces, guardrails and ties are left out. Should the list say so?
3. **A tube's spare length takes up no room.** `stock (6.4) 2@1 L 0.05@1 L 2@1` gets a list, though its two sides are 0.05 m apart and each 1.2 m transom is an uncut 6.4 m tube. Should a long overhang get a warning?
4. **A job that's cut short can still be a job.** The first five bytes of `2.4@3-5 2.4@5` get the list for `2.4@3`. An open run has no end mark, so only checking the list against the job shows the loss. Is that enough?

## 2027-01-06, second review, at ad2b521

**No bug found.** This looked where the first review didn't, mostly on the release build that README.md tells users to make:

- 75,000 jobs against a new reader, which wrote each one out plainly or refused it. They had every byte put in or swapped in at every place of a full job, every string of up to four tokens in five settings, broken UTF-8 at a comment's end, and numbers that would wrap at 2^31 to 2^128. The same jobs got the same lists, and no error held an ASCII or C1 control character besides its line ends.
- 8,000 random jobs that got a list before ranges of lifts (c525e61). Each gets the same list today, byte for byte.
- Ten signals partway through reading, and a stop and an interrupt partway through writing. Non-blocking input and output, a terminal that's typed at or hangs up, a reset socket, a closed input, and an output file that reaches its size limit. No failed read gave a list, and no failed write exited with 0.
- 30 odd command lines, such as an unquoted job, two files, and `-e` twice or with bad UTF-8.
- Jobs of 50 MB in one number, word or comment, or in blank lines, and 100,000 nested repeats that each add a bay. The slowest took 0.7 s.
- 21,000 small layouts, following each error's advice on how to close the run.

### For the owner to decide

The first review's four questions are still open. These are smaller, and the worst comes first:

1. **A terminal can cut a pasted job short.** Run `scaffold` with no arguments, and paste `2@3` 900 times on one line, with two spaces after each. The list is for 819 bays, because the terminal passes on only 4,095 bytes of a line. This is another way to reach the first review's fourth question. Should README.md say to keep a long job in a file?
2. **Some errors give advice that leads to another error.** None of these gets a wrong list. Should they be reworded?
   - `7x(2.4@3 L) 2.4@3` goes round twice. Its error rightly says that bay 4 runs into bay 1, but adds "if the run joins its start, end it with `L close`". With that added, bay 4 still runs into bay 1.
   - `stock (6.4) 6.4@1` asks for a tube of at least 6.6 m, which no stock may have. The only cure is a bay of 6.2 m or less.
3. **A closed run can't start with its return.** `4x(L 2.4@3) close` is refused with "a return needs a bay before it", though round the ring it has one. `4x(2.4@3 L) close` gets the list. Should the first be allowed too?
4. **A byte that isn't UTF-8 is named as a character that the job doesn't have.** After `2.4@3 `, the byte E9 is called U+FFFD from standard input, and U+10FEE9 from `-e`. The spot is right. Should the error say that the job isn't UTF-8?

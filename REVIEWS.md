# Reviews

## 2027-01-06, at cfacca8

**No bug found.** Tried on the built program:

- 20,000 random jobs against a new piece-by-piece model, comparing the whole list or the error's line and column. They had open bays, inside and outside corners, runs that close at a corner or along a wall, misses of 1, 49 and 50 mm, and stocks. A damaged copy of each never crashed, or gave both a list and an error.
- 12,000 standards, from stocks of up to 20 close lengths with many ties, against an exhaustive search.
- 3,000 random jobs with nested repeats, against the same jobs written out.
- About 100 odd jobs by hand: limits, missing spaces and numbers, commas, dashes, comments that look like bays, bad UTF-8, UTF-16, and a million nested brackets. The largest jobs took about 0.3 s.
- Links, slow pipes, odd file names, a full or closed output, and its own list piped back in.

### For the owner to decide

These follow the documented rules, but could hurt a user. Worst first:

1. **An opening of any size gets a list.** `20x2.4@5-5` is 48 m of standards with nothing joining them below 10 m, and it gets no beams, braces or warning. README.md says that what a scaffold can bear isn't checked, but the list and `--help` don't. Should it warn, or refuse?
2. **The weight isn't the whole truck's.** `stock (6.4 3 1.5) 4x2.4@3` ends with `Weight: 786 kg`. Only README.md says that boards, braces, guardrails and ties are left out. Should the list say so?
3. **A tube's spare length takes up no room.** `stock (6.4) 2@1 L 0.05@1 L 2@1` gets a list, though its two sides are 0.05 m apart and each 1.2 m transom is an uncut 6.4 m tube. Should a long overhang get a warning?
4. **A job that's cut short can still be a job.** The first five bytes of `2.4@3-5 2.4@5` get the list for `2.4@3`. An open run has no end mark, so only checking the list against the job shows the loss. Is that enough?

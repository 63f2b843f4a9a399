# scaffold

This command is for a scaffolder who is about to load a truck. You write the job in a short notation, and it lists the parts, counting each piece that bays share only once. If you say which lengths of tube the yard has, it also lists the tubes and fittings to load, and their weight.

A job is a run of *bays*, which are the rectangular sections along a wall. Each bay has levels called *lifts*, and a *return* is where the run turns a corner. The parts are upright *standards*, lengthwise *ledgers* and crosswise *transoms*.

The program doesn't list boards, braces, guardrails or ties, and it doesn't check what the scaffold can bear.

## Your first job

In this folder, build the program, write a job in a file, and give that file to the program:

    stet release -o out/scaffold
    cat > job.txt <<'END'
    stock (6.4 3.9 3 1.5)  # the yard's tube lengths, in metres
    3x2.4@5                # three bays, each 2.4 m long and 5 lifts high
    L                      # a return to the left
    2x1.8@2                # two bays, each 1.8 m long and 2 lifts high
    END
    out/scaffold job.txt

It prints the parts, and then the load:

    Open run of 5 bays and 1 return, 1.2 m wide, in 2 m lifts

    Qty  Part      Size            Each from
     10  standard  10 m (5 lifts)  6.4 + 3.9
      4  standard  4 m (2 lifts)   6.4
     30  ledger    2.4 m           3
      8  ledger    1.8 m           3
     10  ledger    1.2 m           1.5
     29  transom   1.2 m           1.5

    Total: 14 standards, 48 ledgers, 29 transoms

    Qty  Load
     14  tube 6.4 m
     10  tube 3.9 m
     38  tube 3 m
     39  tube 1.5 m
     14  base plate
     10  sleeve
    154  coupler

    Weight: 1503 kg
    Not included: boards, braces, guardrails and ties

The corner adds a square bay of its own, which is where the 1.2 m ledgers go. The first line counts it as a return, and not as a bay.

If you name no file, the program reads the job from standard input. You can also give a short job after `-e`. This one has no stock, so it gets only the parts:

    $ out/scaffold -e '3x2.4@3 L 2x1.8@2'
    Open run of 5 bays and 1 return, 1.2 m wide, in 2 m lifts

    Qty  Part      Size
     10  standard  6 m (3 lifts)
      4  standard  4 m (2 lifts)
     18  ledger    2.4 m
      8  ledger    1.8 m
      6  ledger    1.2 m
     19  transom   1.2 m

    Total: 14 standards, 32 ledgers, 19 transoms

**Keep a long job in a file.** A terminal can cut a pasted line short with no error, and what's left may still be a valid job. Before you load, check the count of bays on the list's first line against your job.

## The notation

A job is one run, written in the order that you'd walk along it. Lengths are in metres, between the centres of tubes, with up to three decimals. A new line is the same as a space, and letters can be in either case.

| Write | For |
|-|-|
| `2.4@3` | a bay 2.4 m long and 3 lifts high |
| `2.4@3-5` | a bay that's open at the bottom, with only lifts 3, 4 and 5. It can be written wherever a bay can. `2.4@1-5` is `2.4@5`, and `2.4@4-4` has only lift 4 |
| `L` or `R` | a return to your left or right. It needs a bay on each side |
| `4x2.4@3` | four bays of `2.4@3` |
| `2x(2.4@3 1.8@2)` | everything in the brackets, twice. They can hold returns and other repeats |
| `close` | last of all: the run joins its own start, after a return or partway along a wall |
| `width 0.73` | at the start: the scaffold's width, which is otherwise 1.2 |
| `lift-height 1.5` | at the start: the height of each lift, which is otherwise 2 |
| `stock (6.4 3.9 3 1.5)` | at the start: the tube lengths that the yard has, 1 to 20 different ones in any order |
| `# note` | a comment, to the end of the line |

This job goes all the way round a house with a gable at each end:

    width 1
    2x(
      4x2.4@2 L             # the front, and later the back
      1.8@2 2.4@4 1.8@2 L   # a gable
    ) close

## How it counts

- A bay has a standard at each corner. At each lift it has two ledgers, and a transom at each end. The ground isn't a lift.
- An open bay has no ledgers or transoms of its own below its lowest lift. Its standards still stand on the ground and reach its top lift, and it takes up the same ground as any other bay.
- Neighbours share two standards, which go as high as the taller of the two. Between those is one transom at each lift that either bay has, so `2.4@2 2.4@4-5` has them there at lifts 1, 2, 4 and 5.
- Standards are grouped by their full height, even if that takes several tubes, and ledgers by their length. Every transom is as long as the scaffold is wide.

**A return adds a square corner bay,** as tall as the taller bay beside it, and with every lift even if they're open. So write only the bays between the corners. This is `2.4@3 R 2.4@3` from above:

    o===========o=====o      o  standard
    |   bay 1   |  R  ‖    = ‖  ledger
    o===========o-----o    - |  transom
                ‖     ‖
                ‖ bay ‖
                ‖  2  ‖
                o-----o

The corner bay shares a transom with each neighbour, and all three share the inner standard. Its two outer sides are ledgers.

## Loading the truck

With a `stock`, the list says what each part is made from, and adds up the load, as in the first example. The yard is taken to have plenty of each length, and tubes are never cut.

- **A standard** is tubes stacked end to end, to at least its full height. It takes the fewest tubes, and then the least total length. If sets still tie, it takes the one with the longer longest tube, then the longer second, and so on. So from 4, 3, 2 and 1, a 9 m standard is `2x4 + 1`.
- **A ledger or a transom** is never joined. It's the shortest tube that's at least 0.2 m longer than its size, so that couplers can grip it.
- **Fittings** are a base plate for each standard, a sleeve at each joint, and two couplers for each ledger and transom.
- **The weight** assumes 4.4 kg for each metre of tube and 1 kg for each fitting. The exact total is rounded up to a whole kilogram. It's only the weight of what's listed, so the line under it says what else the truck has to carry.

## Mistakes

A job with a mistake gets an error and no list:

    $ out/scaffold -e '2.4@3 L 2@3 L 1.8@3 L 2@3 L close'
    <job>:1:29: error: the run doesn't close: it ends 0.6 m ahead of its start, as you face along the first bay
      2.4@3 L 2@3 L 1.8@3 L 2@3 L close
                                  ^^^^^

Besides anything that isn't in the notation, it refuses:

- a run that crosses itself, even under an open bay, or comes within 0.05 m (a tube's thickness) of itself, measured square to the walls
- `close` where the run isn't exactly back at its start, and a run that meets its start without `close`
- a bay length, width, lift height or stock length under 0.05 m or over 6.4 m (the longest tube)
- zero lifts or repeats, more than 1,000 lifts, or more than 100,000 bays and returns
- a range of lifts whose first number is above its second, which points to the first
- a stock with no lengths, with more than 20, or with one given twice
- a stock with no tube long enough for the transoms, which points to `stock`, or else for some ledger, which points to the first such bay. So with a stock, the width and a bay's length can be at most 6.2 m, and over that the error gives this limit and asks for no tube

An error about the layout offers `close`, `L close` or `R close` only if the layout would then pass.

It exits with 0 for a list, 1 for a mistake in the job, 2 for a wrong option or a file that can't be read, and 3 if the list couldn't be written.

## What's proved

A rule that's proved holds for every run, while one that's only tested has been tried on some. The proofs begin once a job has been read into a run, and end with its counts and its load. They don't rule out a crash, since arithmetic and indexes that aren't proved safe are checked as the program runs. Here "bay" includes corner bays, and the rules on counts and tubes are for a run that gets a list.

- **A layout is refused in just two cases.** If the run says `close` and doesn't end at its start, the error points to `close`. Otherwise, if two bays that aren't neighbours are less than 0.05 m apart, it points to the first bay or return that runs into an earlier one. That gap is measured square to the walls, between the centres of tubes, and doesn't allow for tube ends that stick out.
- **Neighbours touch without overlapping** in a layout that passes. The bays on either side of a corner bay are neighbours too.
- **An ending that's picked for a refused layout gives a run whose layout passes.** The program checks that every time, by laying the run out again.
- **A run whose layout passes gets a list, unless it has a stock that's too short.** If no tube is at least 0.2 m longer than the width, the error points to `stock`. Otherwise, if none is at least 0.2 m longer than some bay, it points to the first such bay.
- **One standard is counted for each place where any bay has a corner,** however many bays meet there. It reaches from the ground to the highest top lift of the bays that stand on it, whichever lifts they start at.
- **Each bay gets two ledgers of its own length at each lift that it has,** and none where it's open. A corner bay has every lift up to its top.
- **Each bay gets two transoms at each lift that it has.** Where a bay and the next have the same lift, one is taken off as shared, including at corners and where the run closes.
- **Every standard's tubes are lengths in stock, and reach its full height.** No fewer tubes would, and no set of as many with less total length.
- **Every ledger and transom is one tube,** the shortest in stock that has 0.2 m to spare.
- **The load has exactly the tubes and fittings of the counted parts,** so a shared piece is loaded once. Its weight is the exact total, rounded up to a whole kilogram.
- **The command writes at most one list, for a job that passed every check.** Apart from `--help`, nothing else goes to standard output.
- **Every job that's read gets an answer.** The command either tries to write the list, or prints the error for that job's mistake and exits with 1. Once it has accepted its command line, it exits with 0 exactly when the list has been written.
- **Two small steps of reading a job are right.** A repeat gives exactly its copies or fails at the limit of 100,000, and joining returns to their bays loses and reorders nothing.

To check what the proofs say, read the definitions that they use, which share no logic with the code. src/ground.stet says where each bay's standards stand and which lifts it has. The rest are at the ends of src/parts.stet, src/stacks.stet, src/yard.stet and src/load.stet.

## What's only tested

- **The notation is read as it's described above,** with its nested repeats, its ranges of lifts, its stock, its limits and the spots of its mistakes. A second reader (src/reference.tests) has to give the same run or the same spot, on generated and damaged jobs.
- **The printed list gives the counts, the load and the weight, and a refused layout or stock is given the right reason.** A model that erects and loads a scaffold piece by piece (src/model.tests) has to give the same words, to the millimetre.
- **Two bays need their shared transom in the same place.** The model only counts two pieces as one if they're in the same place.
- **A tie between sets of tubes for a standard is broken as described above.** The model tries every set, and has to choose the same one.
- **An error offers just the endings that work,** such as `L close`. Generated runs are written out again with each ending, which tests how the program adds an ending to a run, and how it words one.
- **The tube that an error asks for cures it.** For every bay length and width, stocking that tube, or keeping to the limit that's given, has to get a list.
- **An error has the right line, column and underline,** on damaged jobs. A number that's left out has to be reported at the gap, and whatever an error says it expected has to be allowed there.
- **An error has the right words.** Those for a byte that isn't UTF-8 are tried with every such byte, and those for a length that's too large with up to 60 digits. The rest of the wording, and how a long line is cut, are tried on examples.
- **All of a file or a pipe is read.** That's tried with a job of 100,000 lines.
- **The largest jobs are quick.** They're packed into stairs, rows and spirals, and built in 1,000 heights from 20 lengths of tube.

## Changing the program

`parts_list_for` in src/main.stet takes a job through each stage, so start reading there. A change has to pass `stet prove --thorough`, and then `stet test --thorough --scripts`.

| A test of | Goes in |
|-|-|
| one rule, or a whole list that shows it | the .tests file beside the module that has the rule, such as src/yard.tests |
| the command's arguments, streams and exit codes | src/main.tests |
| generated runs against the model | src/drawn_runs.tests |
| jobs with damaged bytes | src/damaged_jobs.tests |
| taking an error's advice | src/advice.tests |
| the built program's largest jobs and its speed | test/run.sh and test/speed.sh |

The helpers that tests share are in src/answers.tests and src/generators.tests.

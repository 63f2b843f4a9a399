// scaffold [FILE | -e JOB]
import cli
import io
import ./ground
import ./layout
import ./load
import ./notation
import ./parts
import ./report
import ./scaffold { Run }
import ./yard

// Turns a scaffold job into a parts list. Reads standard input if no job is named.
//
// The notation, where lengths are in metres and # begins a comment:
//   2.4@3            a bay 2.4 m long and 3 lifts high
//   2.4@3-5          a bay with only lifts 3 to 5, open below, on full-height standards
//   L  R             a return to the left or right, which adds a square corner bay
//   4x2.4@3          four bays of 2.4@3
//   2x(2.4@3 L)      everything in the brackets, twice
//   close            last of all: the run joins its own start
//   width 1.2        at the start: the scaffold's width (1.2 if not given)
//   lift-height 2    at the start: each lift's height (2 if not given)
//   stock (6.4 3 1)  at the start: the yard's tube lengths, up to 20 of them
//
// With a stock, the list also gives the tubes and fittings to load, and their weight.
// That assumes 4.4 kg for each metre of tube, and 1 kg for each fitting.
// Not included: boards, braces, guardrails and ties.
//
// What the scaffold can bear isn't checked.
data Options {
  file: cli.FileOrDash?,
  job: Text?,  // read the job from this argument
} where file is none or job is none, "give a FILE or -e, not both"

Options is cli.Cli { file as "FILE", job as "-e --job JOB" }

// Bytes that aren't UTF-8 become U+FFFD, which the notation refuses outside a comment.
fn read_job(options: Options) -> Text {
  text = options.job else io.reader_or_stdin(options.file?.path()).read_all().utf8_lossy()
  text.trim_prefix("\u{feff}")
}

fn source_name(options: Options) -> Text {
  if options.job is not none { return "<job>" }
  if options.file?.file() is some(file) { file.text() } else { "<stdin>" }
}

pub fn parts_list_for(job: Str) -> Text {
  claim if succeeds { notation.read returned _ and layout.check returned _ }

  // A job that has been read gets a list exactly if it can be built, and the list is for all of it.
  claim if notation.read(job) returns whole {
    succeeds == (ground.can_be_built(whole) and is_supplied(whole))
      and if succeeds {
        any report.parts_list(listed, counted, loaded) returned text {
          listed == whole
            and counted.are_exact_for(whole)
            and is_right_load(loaded, whole, counted)
            and result == text
        }
      }
  }

  // A mistake is passed on as it was found.
  claim after notation.read(_) failed mistake { fails mistake }
  claim after layout.check(_) failed mistake { fails mistake }
  claim after yard.check(_, _) failed mistake { fails mistake }

  // The stock is only looked at once nothing else is wrong.
  claim before yard.check(checked, _) { layout.check(checked) returned _ }

  run = notation.read(job)
  layout.check(run)
  counted = parts.count(run)
  stock = run.stock else return report.parts_list(run, counted, none)
  yard.check(run, stock)
  report.parts_list(run, counted, load.add_up(counted, yard.makeup(run, stock, counted)))
}

spec fn is_supplied(run: Run) -> Bool {
  if run.stock is some(stock) { yard.can_supply(stock, run) }
}

// A run has a load exactly if it has a stock.
spec fn is_right_load(loaded: load.Load?, run: Run, counted: parts.Parts) -> Bool {
  stock = run.stock else return loaded is none
  loaded is some(all) and all.makeup.is_right_for(run, stock, counted) and all.is_exact_for(counted)
}

fn main() -> u8 {
  // Nothing of a list is written until the whole job has been read and found buildable.
  claim before io.write_stdout(_) { notation.read returned _ and layout.check returned _ }

  // Apart from --help, that list is all that goes to standard output, once and whole.
  claim never uses Stdout except [io.write_stdout, cli.read, cli.report]
  claim io.write_stdout.calls.size <= 1
  claim before io.write_stdout(written) {
    any read_job(_) returned text {
      any parts_list_for(given) returned made { given == text and written == made.bytes }
    }
  }

  // The job is read, and gets its list or its mistake, which is shown in that same text.
  claim cli.read called
  claim after cli.read<Options>(_) returned given { read_job(given) called }
  claim after read_job(_) returned text { parts_list_for(text) called }
  claim after parts_list_for(_) returned made { io.write_stdout(made.bytes) called }
  claim after parts_list_for(given) failed mistake {
    result == 1 and any report.explanation(explained, _, shown_in) returned text {
      explained == mistake and shown_in == given and io.print_error(text) called
    }
  }

  // Once the command line is accepted, success means just that the list was written.
  claim if cli.read returned _ { (result == 0) == (io.write_stdout returned _) }

  options = cli.read<Options>("scaffold", reject_repeats: true) catch e { return cli.report(e) }
  job = read_job(options) catch e { return io.report(2, "scaffold: {e}") }
  list = parts_list_for(job) catch mistake {
    io.print_error(report.explanation(mistake, source_name(options), job))
    return 1
  }

  io.write_stdout(list) catch e { return io.report(3, "scaffold: the list is incomplete: {e}") }
  0
}

// Damages the bytes of a few good jobs, and checks the list or the error that each copy gets.
import system
import unicode
import ./answers { error_message, list_lines }
import ./main { parts_list_for }
import ./model { Job, Leg }
import ./reference { Reading, Where }
import ./report

const sample_job = "width 1 # é\r\nlift-height 2\n2x(3x2.4@2 L 1@1 L) close"
const stocked_job = "stock (3 1.5 2.6)\n2x2.4@2 L 1@3"
const open_job = "stock (3 1.5) 2x2.4@2-4 1@6 - 7 L 2@3-3"

// The reference reads the job, and the model erects it.
fn expect_as_referenced(text: Str) {
  reading = reference.read(text) catch place { return expect_error_at(text, place) }
  match model.verdict(job_of(reading)) {
    :listed(lines) => expect list_lines(text) == lines
    :refused(position, _) => expect_error_at(text, reading.steps[position].1)
    :stock_refused(_) => expect_error_at(text, (reading.stock else panic("there's a stock")).1)
  }
}

fn job_of(reading: Reading) -> Job {
  var job = Job {
    width: reading.width,
    lift_height: reading.lift_height,
    stock: reading.stock.map(stock => stock.0) else [],
    legs: [],
    is_closed: false,
  }

  for (step, _) in reading.steps {
    match step {
      :bay(length, lowest, top) => job.legs.push(Leg { length, lowest, top, then: :straight })
      :left => job.legs[job.legs.size - 1].then = :left
      :right => job.legs[job.legs.size - 1].then = :right
      :close => job.is_closed = true
    }
  }

  job
}

// Checks the spot, and the line, the column and the underline that show it.
fn expect_error_at(text: Str, place: Where) {
  var line = 1, column = 1, indent = 0, previous: Char = ' '
  for c in text[..place.start].chars {
    if c == '\r' or (c == '\n' and previous != '\r') { line += 1 }
    column += 1
    indent += if c == '\t' or c.is_unsafe_to_print() { 1 } else { unicode.char_width(c) }
    if c is '\r' | '\n' {
      column = 1
      indent = 0
    }

    previous = c
  }

  marked = text[place.start..place.end].cut('\r').0.cut('\n').0
  underline = " ".repeat(indent) + "^".repeat(max(1, marked.char_count()))
  list = parts_list_for(text) catch mistake {
    expect (text, mistake.spot.start, mistake.spot.end) == (text, place.start, place.end)
    lines = report.explanation(mistake, "job", text).lines().map(shown => "{shown}")
    expect lines.size == 3 and lines[0].starts_with("job:{line}:{column}: error: ")
    expect lines[2] == "  {underline}"
    return
  }

  panic("{text} has a mistake, but got {list}")
}

test "a damaged job gets the right list, or an error at the right spot" (changes: List<(u8, u8?)>) {
  var bytes = copy each(sample_job, stocked_job, open_job).bytes
  for (position, new_byte) in changes.first_items(3) {
    index = Int(position) % bytes.size
    if new_byte is some(byte) { bytes[index] = byte } else { _ = bytes.remove(index) }
  }

  expect_as_referenced(bytes.utf8_lossy())
}

test "a job with any one byte changed, added or left out gets the right list or spot" {
  bytes = each(sample_job, stocked_job, open_job).bytes
  for at in 0..bytes.size {
    expect_as_referenced(concat([bytes[..at], bytes[at + 1..]]).utf8_lossy())
    for byte in 0..=128 {
      for rest in [at, at + 1] {
        expect_as_referenced(concat([bytes[..at], [u8(byte)], bytes[rest..]]).utf8_lossy())
      }
    }
  }
}

test "any bad byte is taken as a stray sign would be, wherever it is, and called a byte" {
  job = each(sample_job, stocked_job, open_job).replace("é", "e").bytes
  for at in 0..=job.size {
    expected = error_message(concat([job[..at], "?", job[at..]]).utf8_lossy())
      .map(message => message.replace("`?`", "a byte that isn't UTF-8"))
    for byte in 0x80..=0xff {
      damaged = concat([job[..at], [u8(byte)], job[at..]])

      // As it comes from a file, and as it comes from an argument.
      for text in [damaged.utf8_lossy(), system.decode_file_name(damaged)] {
        expect (text, error_message(text)) == (text, expected)
      }
    }
  }
}

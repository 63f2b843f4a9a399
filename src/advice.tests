// Changes a job as its error says to, and expects the advice to work.
import ./answers { error_message }
import ./generators { AnyLeg, AnySize, Sizing, half_way_round, written_legs }
import ./model { Way, in_metres }

test "an error offers an ending exactly if the run, so ended, gets a list" (
  legs: List<AnyLeg>,
  filler: AnyLeg,
  width: AnySize,
  start: u8,
) {
  sizing = each(Sizing.all)
  half = half_way_round(legs.first_items(6), filler, each(Way.left, Way.right), start)

  // The run goes round once or twice, and stops at its last bay.
  var run = each(half + half, half + half + half + half).map(leg => leg.under(sizing))
  run[run.size - 1].then = :straight
  job = "width {in_metres(width.under(sizing))} {written_legs(run)}"

  endings = ["close", "L close", "R close"]
  working = endings.filter(ending => error_message("{job} {ending}") is none)
  for given in [job, "{job} close"] {
    message = error_message(given) else continue
    expect (given, endings.filter(ending => message.contains("`{ending}`"))) == (given, working)
  }
}

// The number that follows these words in a message.
fn number_after(words: Str, message: Str) -> Text? {
  rest = try message.cut_text(words).1
  rest.cut(' ').0
}

test "every size gets a list once the job is changed as its stock's error says" {
  job = each("width 0.05 stock (TUBE) SIZE@1", "width SIZE stock (TUBE) 0.05@1")
  for millimetres in 51..=6400 {
    size = in_metres(millimetres)
    message = error_message(job.replace("TUBE", "0.25").replace("SIZE", size))
      else panic("a 0.25 m tube is too short")

    // Where the error only limits the size, the yard gets the longest tube there is.
    mended = job
      .replace("TUBE", number_after("at least ", message) else "6.4")
      .replace("SIZE", number_after("at most ", message) else size)
    expect (mended, error_message(mended)) == (mended, none)
  }
}

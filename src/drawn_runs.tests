// Compares the program with the model, on runs that are well written but may not be buildable.
import ./answers { list_lines, mistake_or_ok }
import ./generators { AnyLeg, AnySize, Sizing, half_way_round, written_legs, written_settings }
import ./main { parts_list_for }
import ./model { Job, Leg, Millimetres, Way }
import ./scaffold { Mistake }

// The program gives the model's list, or its error at the same word.
fn expect_as_modelled(job: Job) {
  run = "{written_legs(job.legs)}{if job.is_closed { " close" } else { "" }}"
  text = "{written_settings(job)} {run}"
  match model.verdict(job) {
    :listed(lines) => expect list_lines(text) == lines
    :refused(position, message) => {
      var words = run.words().map(word => "{word}")
      words[position] = "[{words[position]}]"
      expect mistake_or_ok(text) == "{written_settings(job)} {words.join(" ")}: {message}"
    }
    :stock_refused(message) => expect mistake_or_ok(text)
      == "{written_settings(job).replace("stock", "[stock]")} {run}: {message}"
  }
}

fn model_gives_a_list(job: Job) -> Bool { model.verdict(job) is :listed(_) }

test "any run matches the model" (
  legs: List<AnyLeg>,
  last: AnyLeg,
  width: AnySize,
  lift_height: Millimetres,
) {
  is_closed = each(false, true)
  sizing = each(Sizing.all)
  run = legs + [AnyLeg { ..last, then: if is_closed { last.then } else { :straight } }]
  expect_as_modelled(Job {
    width: width.under(sizing),
    lift_height,
    legs: run.map(leg => leg.under(sizing)),
    is_closed,
  })
}

test "any run from any stock matches the model" (
  legs: List<AnyLeg>,
  last: AnyLeg,
  width: AnySize,
  lift_height: AnySize,
  lengths: List<AnySize>,
) {
  sizing = each(Sizing.all)

  // Whole sizes then have tubes that only just fit, and with 6.4 m in stock most runs get a list.
  near_fits = lengths.first_items(4).map(length => min(length.under(sizing) + 200, 6400))
  stock = Set.of(near_fits + [each(2200, 6400)]).keys()

  is_closed = each(false, true)
  run = if is_closed {
    half = half_way_round(legs.first_items(3), last, :left, 0)
    half + half
  } else {
    legs + [AnyLeg { ..last, then: :straight }]
  }

  expect_as_modelled(Job {
    width: width.under(sizing),
    lift_height: lift_height.under(sizing),
    stock,
    legs: run.map(leg => leg.under(sizing)),
    is_closed,
  })
}

test "a run that comes back to its start matches the model" (
  legs: List<AnyLeg>,
  filler: AnyLeg,
  width: AnySize,
  lift_height: Millimetres,
  start: u8,
) {
  sizing = each(Sizing.all)
  half =
    half_way_round(legs, filler, each(Way.left, Way.right), start).map(leg => leg.under(sizing))
  job = Job { width: width.under(sizing), lift_height, legs: half + half, is_closed: true }
  expect_as_modelled(job)

  text = "{written_settings(job)} 2x({written_legs(half)})"
  match model.verdict(job) {
    :listed(lines) => expect list_lines("{text} close") == lines
    :refused(_, message) | :stock_refused(message) =>
      expect mistake_or_ok("{text} close").ends_with(message)
  }

  expect parts_list_for(text) fails Mistake { .. }
}

test "a run that nearly comes back to its start matches the model" (
  legs: List<AnyLeg>,
  filler: AnyLeg,
  width: AnySize,
  start: u8,
  slips: List<(u8, AnySize)>,
) {
  sizing = each(Sizing.all)
  half = half_way_round(legs, filler, each(Way.left, Way.right), start)
  var run = half + half
  for (position, length) in slips.first_items(2) { run[Int(position) % run.size].length = length }

  (has_last_return, is_closed) = each((true, true), (false, true), (false, false))
  if not has_last_return { run[run.size - 1].then = :straight }
  sized = run.map(leg => leg.under(sizing))
  expect_as_modelled(Job { width: width.under(sizing), lift_height: 2000, legs: sized, is_closed })
}

test "every way to turn six bays matches the model" {
  var built = 0, refused = 0
  for code in 0..729 {
    legs = List.filled_by(6, at => Leg {
      length: 1000,
      top: 1 + at % 4,
      then: Way.all[code / 3.pow(at) % 3],
    })

    is_closed = legs[5].then != :straight
    job = Job { width: 1000, lift_height: 2000, legs, is_closed }
    expect_as_modelled(job)

    has_list = model_gives_a_list(job)
    if is_closed and has_list { built += 1 }
    if not is_closed and not has_list { refused += 1 }
  }

  expect built == 4  // A rectangle of two bays by one, begun on either side, going either way.
  expect refused > 0
}

test "every two ranges of five lifts match the model, wherever their bays meet" {
  (way, is_closed) = (each(Way.all), each(false, true))
  var bays = List<Leg>()
  for top in 1..=5 {
    for lowest in 1..=top {
      bays.push(Leg { length: 1000, lowest, top, then: :straight })
    }
  }

  // A closed run goes round a square, and the two meet where it joins its start.
  turn = if way == :straight { Way.left } else { way }
  sides = if way == :straight {
    List.filled(3, Leg { length: 2000, top: 1, then: turn })
  } else {
    List.filled(2, Leg { length: 1000, top: 1, then: turn })
  }

  for before in bays {
    for after in bays {
      legs = if is_closed {
        [Leg { ..after, then: turn }] + sides + [Leg { ..before, then: way }]
      } else {
        [Leg { ..before, then: way }, after]
      }

      job = Job { width: 1000, lift_height: 2000, legs, is_closed }
      expect model_gives_a_list(job)
      expect_as_modelled(job)
    }
  }
}

test "every size is listed to the millimetre" {
  for size in 50..=6400 {
    legs = [Leg { length: size, top: 3, then: :straight }]
    job = Job { width: 6450 - size, lift_height: size, legs, is_closed: false }
    expect model_gives_a_list(job)
    expect_as_modelled(job)
  }
}

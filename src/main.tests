// These tests run the real main on a simulated machine.
import server/scenarios { CommandResult, run_command, start_command, write_file }
import ./model { Leg, Small, Way }

fn with_tool(scene: fn()) {
  scenarios.run(
    main,
    autostart: false,
    files: [("wall", "3x2.4@2\n"), ("slip", "3x2.4@2\nL 2.4@0\n")],
    scene,
  )
}

const wall_list = """
  Open run of 3 bays and 0 returns, 1.2 m wide, in 2 m lifts

  Qty  Part      Size
    8  standard  4 m (2 lifts)
   12  ledger    2.4 m
    8  transom   1.2 m

  Total: 8 standards, 12 ledgers, 8 transoms

  """

test "a job comes from a file, an argument or standard input" with scenarios {
  with_tool(() => {
    listed = CommandResult { stdout: wall_list }
    expect run_command("wall") == listed
    expect run_command("-e 3x2.4@2") == listed
    expect run_command("", input: "3x2.4@2") == listed
    expect run_command("-", input: "\u{feff}3x2.4@2\r\n") == listed
  })
}

test "a mistake gets an error and no list" with scenarios {
  with_tool(() => {
    stderr = "slip:2:7: error: the number of lifts must be at least 1\n  L 2.4@0\n        ^\n"
    expect run_command("slip") == CommandResult { exit_code: 1, stderr }

    crossed = run_command("", input: "6@1 L 2@1 L 2@1 L 6@1")
    expect crossed.exit_code == 1 and crossed.stdout == ""
    expect crossed.stderr.starts_with("<stdin>:1:19: error: bay 4 runs into bay 1\n")
  })
}

test "bytes that aren't UTF-8 are only allowed in a comment" with scenarios {
  with_tool(() => {
    write_file("latin", concat(["# caf", [0xe9], "\n2@1 ", [0xd7]]))
    result = run_command("latin")
    expect result.exit_code == 1 and result.stderr.starts_with("latin:2:5: error:")
  })
}

test "a wrong command line or a missing file exits with 2" with scenarios {
  with_tool(() => {
    expect run_command("x")
      == CommandResult { exit_code: 2, stderr: "scaffold: \"x\": no such file or folder\n" }

    // Taking one of two jobs would give a partial list.
    for arguments in ["wall -e 2@1", "wall wall", "-e 2@1 -e 3@1"] {
      result = run_command(arguments)
      expect result.exit_code == 2 and result.stdout == ""
    }
  })
}

test "a list that can't be written exits with 3" with scenarios {
  with_tool(() => {
    process = start_command("wall")
    process.close_output()
    expect process.wait_for_exit(1m) == 3
  })
}

test "a damaged job gets a list or an explanation" (changes: List<(u8, u8?)>) {
  var bytes = copy "width 1 # é\r\nlift-height 2\n2x(3x2.4@2 L 1@1 L) close".bytes
  for (position, new_byte) in changes.first_items(3) {
    index = Int(position) % bytes.size
    if new_byte is some(byte) { bytes[index] = byte } else { _ = bytes.remove(index) }
  }

  job = bytes.utf8_lossy()
  _ = parts_list_for(job) catch mistake {
    lines = report.explanation(mistake, "job", job).lines().map(line => "{line}")
    expect lines.size == 3 and lines[2].ends_with("^")
  }
}

fn written(legs: [Leg]) -> Text {
  legs
    .map(leg => {
      turn = match leg.then {
        :straight => ""
        :left => " L"
        :right => " R"
      }

      "{leg.length}@{leg.lifts}{turn}"
    })
    .join(" ")
}

// Reads the rows back from the printed list, or returns none if the job is refused.
fn listed_quantities(job: Str) -> Map<(Text, Int), Int>? {
  list = parts_list_for(job) catch _ { return none }
  var found = Map<(Text, Int), Int>()
  for line in list.lines() {
    [quantity, name, metres, "m", ..] = line.words().list() else continue
    size = metres.to_int() else panic("the model's sizes are whole metres")
    found[(name, size)] = quantity.to_int() else panic("a row begins with its quantity")
  }

  found
}

test "any run matches the model" (legs: List<Leg>, last: Leg, width: Small) {
  is_closed = each(false, true)
  run = legs + [Leg { ..last, then: if is_closed { last.then } else { :straight } }]
  job = "width {width} {written(run)} {if is_closed { "close" } else { "" }}"
  expect listed_quantities(job) == model.quantities(run, width, is_closed)
}

// A path that ends facing backward comes home if it's repeated, though it may cross itself.
test "a run that comes back to its start matches the model" (
  legs: List<Leg>,
  filler: Leg,
  width: Small,
  start: u8,
) {
  way = each(Way.left, Way.right)
  var path = copy legs
  while (path.count(leg => leg.then == :left) - path.count(leg => leg.then == :right)).floor_mod(4)
      != 2 {
    path.push(Leg { ..filler, then: way })
  }

  first = Int(start) % path.size
  half = path[first..] + path[..first]
  job = "width {width} 2x({written(half)})"
  expect listed_quantities("{job} close") == model.quantities(half + half, width, true)
  expect listed_quantities(job) is none
}

test "every way to turn six bays matches the model" {
  var built = 0, refused = 0
  for code in 0..729 {
    legs = List.filled_by(6, at => Leg {
      length: 1,
      lifts: 1 + at % 4,
      then: Way.all[code / 3.pow(at) % 3],
    })

    is_closed = legs[5].then != :straight
    listed = listed_quantities("width 1 {written(legs)} {if is_closed { "close" } else { "" }}")
    expect listed == model.quantities(legs, 1, is_closed)
    if is_closed and listed is not none { built += 1 }
    if not is_closed and listed is none { refused += 1 }
  }

  expect built == 4  // A rectangle of two bays by one, begun on either side, going either way.
  expect refused > 0
}

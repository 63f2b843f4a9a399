// These tests run the real main on a simulated machine.
import system
import server/scenarios { CommandResult, run_command, start_command, write_file }
import ./answers { mistake_or_ok }

fn with_tool(scene: fn()) {
  scenarios.run(
    main,
    autostart: false,
    files: [("wall", "3x2.4@2\n"), ("slip", "3x2.4@2\nL 2.4@0\n")],
    scene,
  )
}

const wall_list = """
  Open run of 3 bays and 0 returns, 1.2 m wide, in 2 m lifts

  Qty  Part      Size
    8  standard  4 m (2 lifts)
   12  ledger    2.4 m
    8  transom   1.2 m

  Total: 8 standards, 12 ledgers, 8 transoms

  """

test "a job comes from a file, an argument or standard input" with scenarios {
  with_tool(() => {
    listed = CommandResult { stdout: wall_list }
    expect run_command("wall") == listed
    expect run_command("-e 3x2.4@2") == listed
    expect run_command("", input: "3x2.4@2") == listed
    expect run_command("-", input: "\u{feff}3x2.4@2\r\n") == listed
    expect run_command("-e \u{feff}3x2.4@2") == listed
  })
}

test "a mistake gets an error and no list" with scenarios {
  with_tool(() => {
    stderr = "slip:2:7: error: the number of lifts must be at least 1\n  L 2.4@0\n        ^\n"
    expect run_command("slip") == CommandResult { exit_code: 1, stderr }

    crossed = run_command("", input: "6@1 L 2@1 L 2@1 L 6@1")
    expect crossed.exit_code == 1 and crossed.stdout == ""
    expect crossed.stderr.starts_with("<stdin>:1:19: error: bay 4 runs into bay 1\n")
  })
}

test "a job with a stock gets each part's tubes, a load and a weight" {
  job = "stock (6.4 3.9 3 1.5) 2.4@5 2.4@2"
  expect parts_list_for(job) == """
    Open run of 2 bays and 0 returns, 1.2 m wide, in 2 m lifts

    Qty  Part      Size            Each from
      4  standard  10 m (5 lifts)  6.4 + 3.9
      2  standard  4 m (2 lifts)   6.4
     14  ledger    2.4 m           3
     12  transom   1.2 m           1.5

    Total: 6 standards, 14 ledgers, 12 transoms

    Qty  Load
      6  tube 6.4 m
      4  tube 3.9 m
     14  tube 3 m
     12  tube 1.5 m
      6  base plate
      4  sleeve
     52  coupler

    Weight: 564 kg
    Not included: boards, braces, guardrails and ties

    """
}

test "the weight is followed by what it leaves out" {
  expect parts_list_for("stock (6.4 3 1.5) 4x2.4@3") == """
    Open run of 4 bays and 0 returns, 1.2 m wide, in 2 m lifts

    Qty  Part      Size           Each from
     10  standard  6 m (3 lifts)  6.4
     24  ledger    2.4 m          3
     15  transom   1.2 m          1.5

    Total: 10 standards, 24 ledgers, 15 transoms

    Qty  Load
     10  tube 6.4 m
     24  tube 3 m
     15  tube 1.5 m
     10  base plate
     78  coupler

    Weight: 786 kg
    Not included: boards, braces, guardrails and ties

    """
}

test "a house is loaded with its shared pieces once, and each table sizes its own columns" {
  job = "stock (1.5 2.4 3 3.9 4.9 6.4)\n2x(4x2.4@5 L 3x2.4@5 L) close\n"
  expect parts_list_for(job) == """
    Closed run of 14 bays and 4 returns, 1.2 m wide, in 2 m lifts

    Qty  Part      Size            Each from
     36  standard  10 m (5 lifts)  6.4 + 3.9
    140  ledger    2.4 m           3
     40  ledger    1.2 m           1.5
     90  transom   1.2 m           1.5

    Total: 36 standards, 180 ledgers, 90 transoms

    Qty  Load
     36  tube 6.4 m
     36  tube 3.9 m
    140  tube 3 m
    130  tube 1.5 m
     36  base plate
     36  sleeve
    540  coupler

    Weight: 4950 kg
    Not included: boards, braces, guardrails and ties

    """
}

test "equal tubes in a standard are written together" {
  job = "width 0.8 STOCK(1 2 3 4) lift-height 1.5 1.8@6 R 1.801@4 0.8@1"
  expect parts_list_for(job) == """
    Open run of 3 bays and 1 return, 0.8 m wide, in 1.5 m lifts

    Qty  Part      Size            Each from
      6  standard  9 m (6 lifts)   2x4 + 1
      2  standard  6 m (4 lifts)   4 + 2
      2  standard  1.5 m (1 lift)  2
      8  ledger    1.801 m         3
     12  ledger    1.8 m           2
     14  ledger    0.8 m           1
     23  transom   0.8 m           1

    Total: 10 standards, 34 ledgers, 23 transoms

    Qty  Load
     14  tube 4 m
      8  tube 3 m
     16  tube 2 m
     43  tube 1 m
     10  base plate
     14  sleeve
    114  coupler

    Weight: 820 kg
    Not included: boards, braces, guardrails and ties

    """
}

test "a load with no joints has no row of sleeves" {
  job = "stock (6.4 1.5 3)\n2x2.8@3  # one tube to each standard\n"
  expect parts_list_for(job) == """
    Open run of 2 bays and 0 returns, 1.2 m wide, in 2 m lifts

    Qty  Part      Size           Each from
      6  standard  6 m (3 lifts)  6.4
     12  ledger    2.8 m          3
      9  transom   1.2 m          1.5

    Total: 6 standards, 12 ledgers, 9 transoms

    Qty  Load
      6  tube 6.4 m
     12  tube 3 m
      9  tube 1.5 m
      6  base plate
     42  coupler

    Weight: 435 kg
    Not included: boards, braces, guardrails and ties

    """
}

test "a standard can leave out the longest tubes to waste less" {
  job = "lift-height 2.5 stock (5 4 1.5) 1.3@5 1.3@7"
  expect parts_list_for(job) == """
    Open run of 2 bays and 0 returns, 1.2 m wide, in 2.5 m lifts

    Qty  Part      Size              Each from
      4  standard  17.5 m (7 lifts)  2x5 + 2x4
      2  standard  12.5 m (5 lifts)  5 + 2x4
     24  ledger    1.3 m             1.5
     19  transom   1.2 m             1.5

    Total: 6 standards, 24 ledgers, 19 transoms

    Qty  Load
     10  tube 5 m
     12  tube 4 m
     43  tube 1.5 m
      6  base plate
     16  sleeve
     86  coupler

    Weight: 823 kg
    Not included: boards, braces, guardrails and ties

    """
}

test "a job that the stock can't build gets an error and nothing to load from" with scenarios {
  with_tool(() => {
    for (job, place) in [
      ("stock (3 1.5) 2.8@2 L 2x2.801@2 3@2", "1:25"),
      ("width 1.4 stock (1.5 1) 2@1", "1:11"),
      ("stock (3 1.5 3.0) 2.4@2", "1:14"),
    ] {
      result = run_command("", input: job)
      expect result.exit_code == 1 and result.stdout == ""
      expect result.stderr.starts_with("<stdin>:{place}: error: ")
    }
  })
}

test "a stock that's too short is reported after every other kind of mistake" {
  stock = each("stock (1)", "stock (1.5)")
  expect mistake_or_ok("{stock} 2@1 2@0").starts_with("{stock} 2@1 2@[0]: ")
  expect mistake_or_ok("{stock} 2@1 L").starts_with("{stock} 2@1 [L]: ")
  expect mistake_or_ok("{stock} 2@1 close").starts_with("{stock} 2@1 [close]: ")
  expect mistake_or_ok("{stock} 6@1 L 2@1 L 2@1 L 6@1").ends_with("[6@1]: bay 4 runs into bay 1")
}

test "an open bay has no ledgers or transoms below its lowest lift" {
  job = "2.4@3-5"
  expect parts_list_for(job) == """
    Open run of 1 bay and 0 returns, 1.2 m wide, in 2 m lifts

    Qty  Part      Size
      4  standard  10 m (5 lifts)
      6  ledger    2.4 m
      6  transom   1.2 m

    Total: 4 standards, 6 ledgers, 6 transoms

    """
}

test "open bays can be repeated" {
  job = "3x2.4@2-4  # over the shop front\n"
  expect parts_list_for(job) == """
    Open run of 3 bays and 0 returns, 1.2 m wide, in 2 m lifts

    Qty  Part      Size
      8  standard  8 m (4 lifts)
     18  ledger    2.4 m
     12  transom   1.2 m

    Total: 8 standards, 18 ledgers, 12 transoms

    """
}

test "the load of open bays follows from their parts" {
  job = "stock (6.4 3.9 3 1.5) 2.4@2-5 1.8@2-3"
  expect parts_list_for(job) == """
    Open run of 2 bays and 0 returns, 1.2 m wide, in 2 m lifts

    Qty  Part      Size            Each from
      4  standard  10 m (5 lifts)  6.4 + 3.9
      2  standard  6 m (3 lifts)   6.4
      8  ledger    2.4 m           3
      4  ledger    1.8 m           3
     10  transom   1.2 m           1.5

    Total: 6 standards, 12 ledgers, 10 transoms

    Qty  Load
      6  tube 6.4 m
      4  tube 3.9 m
     12  tube 3 m
     10  tube 1.5 m
      6  base plate
      4  sleeve
     44  coupler

    Weight: 516 kg
    Not included: boards, braces, guardrails and ties

    """
}

test "a range from lift 1 is an ordinary bay" {
  job = "3x2.4@1-3 L 2x1.8@1-2"
  expect parts_list_for(job) == """
    Open run of 5 bays and 1 return, 1.2 m wide, in 2 m lifts

    Qty  Part      Size
     10  standard  6 m (3 lifts)
      4  standard  4 m (2 lifts)
     18  ledger    2.4 m
      8  ledger    1.8 m
      6  ledger    1.2 m
     19  transom   1.2 m

    Total: 14 standards, 32 ledgers, 19 transoms

    """
}

test "a range can be a single lift" {
  job = "lift-height 1.5\n2x(3 @ 4 - 4)\n"
  expect parts_list_for(job) == """
    Open run of 2 bays and 0 returns, 1.2 m wide, in 1.5 m lifts

    Qty  Part      Size
      6  standard  6 m (4 lifts)
      4  ledger    3 m
      3  transom   1.2 m

    Total: 6 standards, 4 ledgers, 3 transoms

    """
}

test "a wrong range gets an error and no list" with scenarios {
  with_tool(() => {
    for (job, place) in [("2.4@2 3@4-3", "1:9"), ("2.4@0-3", "1:5"), ("2.4@2- 2@3", "1:8")] {
      result = run_command("-e '{job}'")
      expect result.exit_code == 1 and result.stdout == ""
      expect result.stderr.starts_with("<job>:{place}: error: ")
    }
  })
}

test "nothing can pass under an open bay" {
  expect mistake_or_ok("6@3-5 L 2@1 L 2@1 L 6@1")
    == "6@3-5 L 2@1 L 2@1 L [6@1]: bay 4 runs into bay 1"
  expect mistake_or_ok("6@1 L 2@1 L 2@1 L 6@3-5")
    == "6@1 L 2@1 L 2@1 L [6@3-5]: bay 4 runs into bay 1"
}

test "bytes that aren't UTF-8 are only allowed in a comment" with scenarios {
  with_tool(() => {
    write_file("latin", concat(["# caf", [0xe9], "\n2@1 ", [0xd7]]))
    result = run_command("latin")
    expect result.exit_code == 1 and result.stderr.starts_with("latin:2:5: error:")
  })
}

test "a byte that isn't UTF-8 is called that, however the job is given" with scenarios {
  with_tool(() => {
    job = concat(["2.4@3", [each(0x96, 0xe9)], "5"])
    write_file("windows", job)
    wanted = "expected a bay such as `2.4@3`, `L`, `R` or `close`"
    for (source, result) in [
      ("windows", run_command("windows")),
      ("<stdin>", run_command("", input: job)),
      ("<job>", run_command("-e {system.decode_file_name(job)}")),
    ] {
      expect result.exit_code == 1 and result.stdout == ""
      expect result.stderr.lines()[0]
        == "{source}:1:6: error: {wanted}, but found a byte that isn't UTF-8"
    }
  })
}

test "a wrong command line or a missing file exits with 2" with scenarios {
  with_tool(() => {
    expect run_command("x")
      == CommandResult { exit_code: 2, stderr: "scaffold: \"x\": no such file or folder\n" }

    // Taking one of two jobs would give a partial list.
    for arguments in ["wall -e 2@1", "wall wall", "-e 2@1 -e 3@1"] {
      result = run_command(arguments)
      expect result.exit_code == 2 and result.stdout == ""
    }
  })
}

test "a list that can't be written exits with 3" with scenarios {
  with_tool(() => {
    process = start_command("wall")
    process.close_output()
    expect process.wait_for_exit(1m) == 3
  })
}

// Tests the command on a simulated machine: where a job comes from, where its answer goes, and the
// exit code. A rule about scaffolds is tested beside the module that has it.
import system
import server/scenarios { CommandResult, run_command, start_command, write_file }

fn with_tool(scene: fn()) {
  scenarios.run(
    main,
    autostart: false,
    files: [("wall", "3x2.4@2\n"), ("slip", "3x2.4@2\nL 2.4@0\n")],
    scene,
  )
}

const wall_list = """
  Open run of 3 bays and 0 returns, 1.2 m wide, in 2 m lifts

  Qty  Part      Size
    8  standard  4 m (2 lifts)
   12  ledger    2.4 m
    8  transom   1.2 m

  Total: 8 standards, 12 ledgers, 8 transoms

  """

test "a job comes from a file, an argument or standard input" with scenarios {
  with_tool(() => {
    listed = CommandResult { stdout: wall_list }
    expect run_command("wall") == listed
    expect run_command("-e 3x2.4@2") == listed
    expect run_command("", input: "3x2.4@2") == listed
    expect run_command("-", input: "\u{feff}3x2.4@2\r\n") == listed
    expect run_command("-e \u{feff}3x2.4@2") == listed
  })
}

test "`-` reads standard input, even with a byte-order mark and CR LF" with scenarios {
  stdout = """
    Open run of 2 bays and 0 returns, 1.2 m wide, in 2 m lifts

    Qty  Part      Size
      4  standard  10 m (5 lifts)
      2  standard  4 m (2 lifts)
      8  ledger    2.4 m
      8  transom   1.2 m

    Total: 6 standards, 8 ledgers, 8 transoms

    """
  with_tool(() => {
    expect run_command("-", input: "\u{feff}2.4@2 2.4@4-5\r\n") == CommandResult { stdout }
  })
}

test "`--job` takes a job as `-e` does" with scenarios {
  stdout = """
    Open run of 2 bays and 1 return, 1.2 m wide, in 2 m lifts

    Qty  Part      Size            Each from
      6  standard  10 m (5 lifts)  2x6.4
      2  standard  4 m (2 lifts)   6.4
      8  ledger    2.4 m           3
     10  ledger    1.2 m           1.5
     14  transom   1.2 m           1.5

    Total: 8 standards, 18 ledgers, 14 transoms

    Qty  Load
     14  tube 6.4 m
      8  tube 3 m
     24  tube 1.5 m
      8  base plate
      6  sleeve
     64  coupler

    Weight: 737 kg
    Not included: boards, braces, guardrails and ties

    """
  with_tool(() => {
    expect run_command("--job 'stock (6.4 3 1.5) 2.4@3-5 R 2.4@2-2'") == CommandResult { stdout }
  })
}

test "a mistake gets an error and no list" with scenarios {
  with_tool(() => {
    stderr = "slip:2:7: error: the number of lifts must be at least 1\n  L 2.4@0\n        ^\n"
    expect run_command("slip") == CommandResult { exit_code: 1, stderr }

    crossed = run_command("", input: "6@1 L 2@1 L 2@1 L 6@1")
    expect crossed.exit_code == 1 and crossed.stdout == ""
    expect crossed.stderr.starts_with("<stdin>:1:19: error: bay 4 runs into bay 1\n")
  })
}

test "an error begins with the job's source, and the line and column" with scenarios {
  with_tool(() => {
    write_file("job.txt", "# the shed\r\n2@1 L 2@1 L\r\n2.5@1 L 3@1 L   close\r\n")
    stderr = """
      job.txt:3:17: error: the run doesn't close: it ends 0.5 m behind and 1 m right of its start, as you face along the first bay
        2.5@1 L 3@1 L   close
                        ^^^^^

      """
    expect run_command("job.txt") == CommandResult { exit_code: 1, stderr }

    for (result, first_line) in [
      (
        run_command("-e '6@1 L 2@1 L 2@1 L 1@1 R 1@1'"),
        "<job>:1:23: error: the return after bay 4 runs into bay 1",
      ),
      (
        run_command("-e '1@1 2x(L 2@1 R) 1@1'"),
        "<job>:1:8: error: two returns need a bay between them",
      ),
      (
        run_command("", input: "100000x2@1 L 2@1\n"),
        "<stdin>:1:12: error: this takes the run past 100,000 bays and returns",
      ),
    ] {
      expect result.exit_code == 1 and result.stdout == ""
      expect result.stderr.lines()[0] == first_line
    }
  })
}

test "a job that the stock can't build gets an error and nothing to load from" with scenarios {
  with_tool(() => {
    for (job, place) in [
      ("stock (3 1.5) 2.8@2 L 2x2.801@2 3@2", "1:25"),
      ("width 1.4 stock (1.5 1) 2@1", "1:11"),
      ("stock (3 1.5 3.0) 2.4@2", "1:14"),
    ] {
      result = run_command("", input: job)
      expect result.exit_code == 1 and result.stdout == ""
      expect result.stderr.starts_with("<stdin>:{place}: error: ")
    }
  })
}

test "a wrong range gets an error and no list" with scenarios {
  with_tool(() => {
    for (job, place) in [("2.4@2 3@4-3", "1:9"), ("2.4@0-3", "1:5"), ("2.4@2- 2@3", "1:8")] {
      result = run_command("-e '{job}'")
      expect result.exit_code == 1 and result.stdout == ""
      expect result.stderr.starts_with("<job>:{place}: error: ")
    }
  })
}

test "bytes that aren't UTF-8 are only allowed in a comment" with scenarios {
  with_tool(() => {
    write_file("latin", concat(["# caf", [0xe9], "\n2@1 ", [0xd7]]))
    result = run_command("latin")
    expect result.exit_code == 1 and result.stderr.starts_with("latin:2:5: error:")
  })
}

test "a byte that isn't UTF-8 is called that, however the job is given" with scenarios {
  with_tool(() => {
    job = concat(["2.4@3", [each(0x96, 0xe9)], "5"])
    write_file("windows", job)
    wanted = "expected a bay such as `2.4@3`, `L`, `R` or `close`"
    for (source, result) in [
      ("windows", run_command("windows")),
      ("<stdin>", run_command("", input: job)),
      ("<job>", run_command("-e {system.decode_file_name(job)}")),
    ] {
      expect result.exit_code == 1 and result.stdout == ""
      expect result.stderr.lines()[0]
        == "{source}:1:6: error: {wanted}, but found a byte that isn't UTF-8"
    }
  })
}

test "a wrong command line or a missing file exits with 2" with scenarios {
  with_tool(() => {
    expect run_command("x")
      == CommandResult { exit_code: 2, stderr: "scaffold: \"x\": no such file or folder\n" }

    // Taking one of two jobs would give a partial list.
    for arguments in ["wall -e 2@1", "wall wall", "-e 2@1 -e 3@1"] {
      result = run_command(arguments)
      expect result.exit_code == 2 and result.stdout == ""
    }
  })
}

test "a file and `-e` together are told to choose one" with scenarios {
  with_tool(() => {
    write_file("job.txt", "2.4@3\n")
    result = run_command("job.txt -e 2@1")
    expect result.exit_code == 2 and result.stdout == ""
    expect result.stderr.contains("give a FILE or -e, not both")
  })
}

test "a list that can't be written exits with 3" with scenarios {
  with_tool(() => {
    process = start_command("wall")
    process.close_output()
    expect process.wait_for_exit(1m) == 3
  })
}

// Runs `check`, what the commands share, and README.md's examples. The files main_*.tests have the
// other commands, and the reports that can't be read.
import server/scenarios { CommandResult, check_all_or_nothing, read_file, run_command, write_file }
import ./runs { refused, stopped, with_report }
import ./samples { corrected, quad, report_text, submitted }

test "check passes a report whose lines agree, from a file or standard input" with scenarios {
  text = report_text(["0002 w 1", "0001 b 0"])
  passed = CommandResult { stdout: "0 conflicts and 0 wrong totals in 2 players and 1 round.\n" }
  with_report(text, () => {
    expect run_command("check in.trf") == passed
    expect run_command("check -", input: text) == passed
  })
}

test "check exits with 1 for a conflict" with scenarios {
  with_report(report_text(["0002 w 1", "0001 b 1"]), () => {
    run = run_command("check in.trf")
    expect run.exit_code == 1 and run.stdout.starts_with("Round 1: #1 Ann and #2 Bob")
  })
}

test "check lists the conflicts by round, then the wrong totals, and counts both" with scenarios {
  text = """
    012 Harbour Quad
    001    1      Ames, Ada                         2010                             1.5       0003 w 1  0002 b =
    001    2      Bell, Ben                         1950                             1.5       0004 b 1  0001 w =
    001    3      Cole, Cy                          1880                             1.0       0001 b 0  0004 w 1
    001    4      Dunn, Di                          1790                             0.0       0001 w 0  0003 b =

    """
  stdout = """
    Round 1: #2 Bell, Ben names #4 Dunn, Di, who doesn't name them back
    Round 1: #4 Dunn, Di names #1 Ames, Ada, who doesn't name them back
      line 3  #2 Bell, Ben  0004 b 1
      line 5  #4 Dunn, Di   0001 w 0
      line 2  #1 Ames, Ada  0003 w 1
      Repair: line 5, column 92: change the opponent of #4 to 0002

    Round 2: #3 Cole, Cy and #4 Dunn, Di don't have compatible results
      line 4  #3 Cole, Cy  0004 w 1
      line 5  #4 Dunn, Di  0003 b =
      Repair: line 5, column 109: change the result of #4 to 0 (fits the points column)
          or: line 4, column 109: change the result of #3 to =

    line 5, column 81: #4 Dunn, Di has 0.0 points, but the results add up to 0.5

    2 conflicts and 1 wrong total in 4 players and 2 rounds.

    """
  with_report(text, () => {
    expect run_command("check in.trf") == CommandResult { exit_code: 1, stdout }
  })
}

test "a report with a conflict isn't ranked or rewritten" with scenarios {
  command = each("standings in.trf", "clean in.trf", "clean in.trf --out out.trf")
  with_report(report_text(["0002 w 1", "0001 b 1"]), () => {
    expect run_command(command) == refused

    expect read_file("out.trf") is none
  })
}

test "the report itself is never overwritten" with scenarios {
  command = each("clean", "repair")
  text = report_text(["0000 - H"])
  with_report(text, () => {
    expect run_command("{command} in.trf --out ./in.trf")
      == stopped(2, "--out can't be the report itself")
    expect read_file("in.trf") == text
  })
}

test "whatever fails, the output is the old file or the new one" with scenarios {
  command = each("clean", "repair")
  with_report(report_text(["0000 - H"]), () => {
    write_file("out.trf", "an earlier report")
    check_all_or_nothing("{command} in.trf --out out.trf")
  })
}

test "output that can't be saved exits with 3" with scenarios {
  (command, title) = each(("clean", "the clean report"), ("repair", "the corrected copy"))
  with_report(quad, () => {
    run = run_command("{command} in.trf -o missing/out.trf")
    expect run.exit_code == 3 and run.stderr.starts_with("trfcheck: {title} wasn't saved: ")
  })
}

test "check suggests the example report's repairs, and passes its corrected copy" with scenarios {
  scenarios.run(main, autostart: false, () => {
    found = run_command("check -", input: submitted).stdout
    expect found.contains("Repair: line 8, column 92: change the opponent of #6 to 0002\n")
    expect found.contains("or: line 9, column 117: change the color of #7 to w\n")
    expect run_command("check -", input: corrected).exit_code == 0
  })
}

test "the faulty example report needs one ruling" with scenarios {
  scenarios.run(main, autostart: false, () => {
    write_file("in.trf", submitted)
    made = "trfcheck: round 1, #6 Novak, Eva: 0003 w 0 becomes 0002 w 0 (only repair)\n"
    stuck = run_command("repair in.trf")
    expect stuck.exit_code == 1 and stuck.stdout == ""
    expect stuck.stderr.starts_with(
      "{made}Round 3: #5 Silva, Rui and #7 Tan, Mei don't have opposite colors\n"
    )

    run = run_command("repair in.trf --set 3:7-5:=/=")
    expect run.exit_code == 0 and run.stdout == corrected
    expect run.stderr
      == "trfcheck: round 3, #7 Tan, Mei: 0005 b = becomes 0005 w = (ruling)\n{made}"
  })
}

const readme: Str = embed "../README.md"

test "each command in README.md prints what's shown below it" with scenarios {
  files: List<(Str, [u8])> = [
    ("examples/submitted.trf", submitted),
    ("examples/corrected.trf", corrected),
    ("tmp/main", ""),
  ]
  examples = readme.split_text("\n    $ tmp/main ")[1..]
  expect not examples.is_empty()
  scenarios.run(main, autostart: false, files: files, () => {
    for example in examples {
      lines = example.lines()
      end = lines[1..].find_where(line => line != "" and not line.starts_with("    "))
        else panic("text follows each example")
      shown = lines[1..end].map(line => "{line.trim_prefix("    ")}\n").join("")
      run = run_command(lines[0])
      expect run.stderr + run.stdout == shown
    }
  })
}

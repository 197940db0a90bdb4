// These tests run the real main on a simulated machine.
import server/scenarios { CommandResult, check_all_or_nothing, read_file, run_command, write_file }
import ./runs { refused, stopped, with_report }
import ./samples { corrected, harbour, late_entry, player_line, quad, report_text, submitted }

test "check passes a report whose lines agree, from a file or standard input" with scenarios {
  text = report_text(["0002 w 1", "0001 b 0"])
  passed = CommandResult { stdout: "0 conflicts and 0 wrong totals in 2 players and 1 round.\n" }
  with_report(text, () => {
    expect run_command("check in.trf") == passed
    expect run_command("check -", input: text) == passed
  })
}

test "check exits with 1 for a conflict" with scenarios {
  with_report(report_text(["0002 w 1", "0001 b 1"]), () => {
    run = run_command("check in.trf")
    expect run.exit_code == 1 and run.stdout.starts_with("Round 1: #1 Ann and #2 Bob")
  })
}

test "a report with a conflict isn't ranked or rewritten" with scenarios {
  command = each("standings in.trf", "clean in.trf", "clean in.trf --out out.trf")
  with_report(report_text(["0002 w 1", "0001 b 1"]), () => {
    expect run_command(command) == refused

    expect read_file("out.trf") is none
  })
}

test "the report itself is never overwritten" with scenarios {
  command = each("clean", "repair")
  text = report_text(["0000 - H"])
  with_report(text, () => {
    expect run_command("{command} in.trf --out ./in.trf")
      == stopped(2, "--out can't be the report itself")
    expect read_file("in.trf") == text
  })
}

test "whatever fails, the output is the old file or the new one" with scenarios {
  command = each("clean", "repair")
  with_report(report_text(["0000 - H"]), () => {
    write_file("out.trf", "an earlier report")
    check_all_or_nothing("{command} in.trf --out out.trf")
  })
}

test "the README's example reports" with scenarios {
  scenarios.run(main, autostart: false, () => {
    found = run_command("check -", input: submitted).stdout
    expect found.contains("Repair: line 8, column 92: change the opponent of #6 to 0002\n")
    expect found.contains("or: line 9, column 117: change the color of #7 to w\n")
    expect run_command("check -", input: corrected).exit_code == 0
  })
}

test "the README's faulty report needs one ruling" with scenarios {
  scenarios.run(main, autostart: false, () => {
    write_file("in.trf", submitted)
    made = "trfcheck: round 1, #6 Novak, Eva: 0003 w 0 becomes 0002 w 0 (only repair)\n"
    stuck = run_command("repair in.trf")
    expect stuck.exit_code == 1 and stuck.stdout == ""
    expect stuck.stderr.starts_with(
      "{made}Round 3: #5 Silva, Rui and #7 Tan, Mei don't have opposite colors\n"
    )

    run = run_command("repair in.trf --set 3:7-5:=/=")
    expect run.exit_code == 0 and run.stdout == corrected
    expect run.stderr
      == "trfcheck: round 3, #7 Tan, Mei: 0005 b = becomes 0005 w = (ruling)\n{made}"
  })
}

test "repair copies a report with no conflicts, and points out its wrong totals" with scenarios {
  text = "062 9\r\n" + player_line(1, "Ann", "     - h", points: "4.0")
  stderr = "trfcheck: line 2, column 81: #1 Ann has 4.0 points, but the results add up to 0.5\n"
  with_report(text, () => {
    expect run_command("repair in.trf") == CommandResult { stdout: text, stderr }
    expect run_command("repair in.trf -o out.trf") == CommandResult { stderr }
    expect read_file("out.trf") == text
  })
}

test "repair lists the conflicts that remain, and writes no copy" with scenarios {
  with_report(report_text(["0002 w 1", "0001 b 1"]), () => {
    expect run_command(each("repair in.trf", "repair in.trf -o out.trf"))
      == CommandResult { exit_code: 1, stderr: run_command("check in.trf").stdout }
    expect read_file("out.trf") is none
  })
}

test "output that can't be saved exits with 3" with scenarios {
  (command, title) = each(("clean", "the clean report"), ("repair", "the corrected copy"))
  with_report(quad, () => {
    run = run_command("{command} in.trf -o missing/out.trf")
    expect run.exit_code == 3 and run.stderr.starts_with("trfcheck: {title} wasn't saved: ")
  })
}

test "rulings replace what the lines said, and each change is listed" with scenarios {
  ruled = harbour
    .replace("0006 b 0  0003 w 1", "0006 b 0  0003 w 0")
    .replace("0001 b 0  0002 b 0", "0001 b 0  0002 b 1")
    .replace("2.5                 0005", "2.5       0000 - H  0005")
  with_report(harbour, () => {
    run = run_command("repair in.trf --set {each("4:2-3:0/1,1:6:h", "4:2-3:0/1 --set 1:6:h")}")
    expect run.exit_code == 0 and run.stdout == ruled
    expect run.stderr.lines() == [
      "trfcheck: round 4, #2 Bell, Ben: 0003 w 1 becomes 0003 w 0 (ruling)",
      "trfcheck: round 4, #3 Cole, Cy: 0002 b 0 becomes 0002 b 1 (ruling)",
      "trfcheck: round 1, #6 Frey, Flo: blank becomes 0000 - H (ruling)",
      "trfcheck: line 3, column 81: #2 Bell, Ben has 2.5 points, but the results add up to 1.5",
      "trfcheck: line 4, column 81: #3 Cole, Cy has 2.0 points, but the results add up to 3.0",
      "trfcheck: line 7, column 81: #6 Frey, Flo has 2.5 points, but the results add up to 3.0",
    ]
  })
}

test "a wrong ruling is a wrong command line" with scenarios {
  with_report(harbour, () => {
    expect run_command("repair in.trf --set 4:2-3:0/1,4:3:H")
      == stopped(2, "the ruling \"4:3:H\" gives #3 a second entry in round 4")

    expect run_command("repair in.trf --set ''").exit_code == 2
  })
}

test "a late entry whose rounds have slipped is moved" with scenarios {
  with_report(harbour.replace("2.5                 0005", "2.5       0005"), () => {
    run = run_command("repair in.trf")
    expect run.exit_code == 0 and run.stdout == harbour
    expect run.stderr.lines() == [
      "trfcheck: round 1, #6 Frey, Flo: 0005 w 1 becomes blank (slipped)",
      "trfcheck: round 2, #6 Frey, Flo: 0002 w 1 becomes 0005 w 1 (slipped)",
      "trfcheck: round 3, #6 Frey, Flo: 0001 w = becomes 0002 w 1 (slipped)",
      "trfcheck: round 4, #6 Frey, Flo: blank becomes 0001 w = (slipped)",
    ]

    // A ruling comes after the move, so it fills the round that the move left blank.
    expect run_command("repair in.trf --set 1:6:Z").stdout
      == harbour.replace("2.5                 0005", "2.5       0000 - Z  0005")
  })
}

// Frey's line comes first. Bell has left off round 2, and Egan round 3.
const untidy_harbour = """
  012 Harbour Open
  001    6      Frey, Flo                                                          2.5                 0005 w 1  0002 w 1  0001 w =
  ### entered late
  001    1      Ames, Ada                         2010                             3.0       0004 w 1  0002 b =  0003 w 1  0006 b ={"  "}
  001    2      Bell, Ben                         1950                             2.5       0005 b 1  0006 b 0  0003 w 1
  001    3      Cole, Cy                          1880                             2.0       0000 - u  0004 b 1  0001 b 0  0002 b 0
  001    4      Dunn, Di                          1790                             1.0       0001 b 0  0003 w 0  0005 w +  0005 b 0
  001    5      Egan, Ed                          1700                             1.0          2 W 0  0006 b 0            0004 w 1

  """

test "a slip and a game that's left off are repaired, and all else is kept" with scenarios {
  text = untidy_harbour.replace("\n", "\r\n")
  with_report(text, () => {
    run = run_command("repair in.trf")
    expect run.exit_code == 0
    expect run.stdout == text
      .replace("0005 b 1  0006 b 0", "0005 b 1  0001 w =  0006 b 0")
      .replace("0006 b 0            0004", "0006 b 0  0004 b -  0004")
    expect run.stderr.lines() == [
      "trfcheck: round 2, #2 Bell, Ben: 0006 b 0 becomes blank (slipped)",
      "trfcheck: round 3, #2 Bell, Ben: 0003 w 1 becomes 0006 b 0 (slipped)",
      "trfcheck: round 4, #2 Bell, Ben: blank becomes 0003 w 1 (slipped)",
      "trfcheck: round 2, #2 Bell, Ben: blank becomes 0001 w = (left off)",
      "trfcheck: round 3, #5 Egan, Ed: blank becomes 0004 b - (left off)",
    ]
  })
}

test "a bye that was written for a game is left to the director" with scenarios {
  with_report(harbour.replace("0002 w 1  0001 w =", "0002 w 1  0001 w H"), () => {
    run = run_command("repair in.trf")
    expect run == CommandResult { exit_code: 1, stderr: run_command("check in.trf").stdout }
    expect run.stderr.contains("don't have compatible results")
  })
}

test "an entry that's typed twice doesn't become a game, without a ruling" with scenarios {
  stderr = """
    Round 4: #3 Müller, Jonas names #1 Hale, Ingrid, who doesn't name them back
      line 5  #3 Müller, Jonas  0001 b 0
      line 3  #1 Hale, Ingrid   0000 -
      No change to a single field settles this.

    1 conflict and 0 wrong totals in 7 players and 4 rounds.

    """
  text = corrected.replace("0007 b 1  0001 b 0", "0007 b 1  0001 b 0  0001 b 0")
  with_report(text, () => {
    expect run_command("repair in.trf") == CommandResult { exit_code: 1, stderr }
    expect run_command("repair in.trf --set 4:1-3:1/0").stdout
      == text.replace("0002 b =  0003 w 1", "0002 b =  0003 w 1  0003 w 1")
  })
}

test "a last round that others played is still filled in, and lookalikes are kept" with scenarios {
  header = """
    012 Junior Open 2027 - U12
    022 1200 W 1st Street
    122 90 min + 30 s
    132{" ".repeat(88)}27/01/02  27/01/03  27/01/04
    XXR 5
    """
  text = corrected.replace("012 Riverside Club Rapid", header)
    + "{"013 Riverside 2".pad_end(36)}0005 0006 0007\n### {late_entry}"
  with_report(text.replace("0002 b =  0003 w 1", "0002 b ="), () => {
    expect run_command("repair in.trf") == CommandResult {
      stdout: text,
      stderr: "trfcheck: round 3, #1 Hale, Ingrid: blank becomes 0003 w 1 (left off)\n",
    }
  })
}

test "a game that's typed on the wrong line goes to that player, unless it's ruled" with scenarios {
  text = corrected
    .replace("0003 b -\n", "0003 b -  0006 w 1\n")
    .replace("0001 b 0  0006 w 1", "0001 b 0          ")
  with_report(text, () => {
    expect run_command("repair in.trf").stdout == text.replace("0005 b 0", "0004 b 0")
    expect run_command("repair in.trf --set 2:5-6:1/0,2:4:Z").stdout
      == corrected.replace("0003 b -\n", "0003 b -  0000 - Z\n")
  })
}

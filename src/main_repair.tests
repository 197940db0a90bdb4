// Runs `repair`: first on what it leaves alone, and then on each of its steps.
import server/scenarios { CommandResult, read_file, run_command }
import ./runs { stopped, with_report }
import ./samples { corrected, harbour, late_entry, player_line, report_text }

// Frey's line comes first. Bell has left off round 2, and Egan round 3.
const untidy_harbour = """
  012 Harbour Open
  001    6      Frey, Flo                                                          2.5                 0005 w 1  0002 w 1  0001 w =
  ### entered late
  001    1      Ames, Ada                         2010                             3.0       0004 w 1  0002 b =  0003 w 1  0006 b ={"  "}
  001    2      Bell, Ben                         1950                             2.5       0005 b 1  0006 b 0  0003 w 1
  001    3      Cole, Cy                          1880                             2.0       0000 - u  0004 b 1  0001 b 0  0002 b 0
  001    4      Dunn, Di                          1790                             1.0       0001 b 0  0003 w 0  0005 w +  0005 b 0
  001    5      Egan, Ed                          1700                             1.0          2 W 0  0006 b 0            0004 w 1

  """

test "repair copies a report with no conflicts, and points out its wrong totals" with scenarios {
  text = "062 9\r\n" + player_line(1, "Ann", "     - h", points: "4.0")
  stderr = "trfcheck: line 2, column 81: #1 Ann has 4.0 points, but the results add up to 0.5\n"
  with_report(text, () => {
    expect run_command("repair in.trf") == CommandResult { stdout: text, stderr }
    expect run_command("repair in.trf -o out.trf") == CommandResult { stderr }
    expect read_file("out.trf") == text
  })
}

test "repair lists the conflicts that remain, and writes no copy" with scenarios {
  with_report(report_text(["0002 w 1", "0001 b 1"]), () => {
    expect run_command(each("repair in.trf", "repair in.trf -o out.trf"))
      == CommandResult { exit_code: 1, stderr: run_command("check in.trf").stdout }
    expect read_file("out.trf") is none
  })
}

test "a bye that was written for a game is left to the director" with scenarios {
  with_report(harbour.replace("0002 w 1  0001 w =", "0002 w 1  0001 w H"), () => {
    run = run_command("repair in.trf")
    expect run == CommandResult { exit_code: 1, stderr: run_command("check in.trf").stdout }
    expect run.stderr.contains("don't have compatible results")
  })
}

test "a late entry whose rounds have slipped is moved" with scenarios {
  with_report(harbour.replace("2.5                 0005", "2.5       0005"), () => {
    run = run_command("repair in.trf")
    expect run.exit_code == 0 and run.stdout == harbour
    expect run.stderr.lines() == [
      "trfcheck: round 1, #6 Frey, Flo: 0005 w 1 becomes blank (slipped)",
      "trfcheck: round 2, #6 Frey, Flo: 0002 w 1 becomes 0005 w 1 (slipped)",
      "trfcheck: round 3, #6 Frey, Flo: 0001 w = becomes 0002 w 1 (slipped)",
      "trfcheck: round 4, #6 Frey, Flo: blank becomes 0001 w = (slipped)",
    ]

    // A ruling comes after the move, so it fills the round that the move left blank.
    expect run_command("repair in.trf --set 1:6:Z").stdout
      == harbour.replace("2.5                 0005", "2.5       0000 - Z  0005")
  })
}

test "rulings replace what the lines said, and each change is listed" with scenarios {
  ruled = harbour
    .replace("0006 b 0  0003 w 1", "0006 b 0  0003 w 0")
    .replace("0001 b 0  0002 b 0", "0001 b 0  0002 b 1")
    .replace("2.5                 0005", "2.5       0000 - H  0005")
  with_report(harbour, () => {
    run = run_command("repair in.trf --set {each("4:2-3:0/1,1:6:h", "4:2-3:0/1 --set 1:6:h")}")
    expect run.exit_code == 0 and run.stdout == ruled
    expect run.stderr.lines() == [
      "trfcheck: round 4, #2 Bell, Ben: 0003 w 1 becomes 0003 w 0 (ruling)",
      "trfcheck: round 4, #3 Cole, Cy: 0002 b 0 becomes 0002 b 1 (ruling)",
      "trfcheck: round 1, #6 Frey, Flo: blank becomes 0000 - H (ruling)",
      "trfcheck: line 3, column 81: #2 Bell, Ben has 2.5 points, but the results add up to 1.5",
      "trfcheck: line 4, column 81: #3 Cole, Cy has 2.0 points, but the results add up to 3.0",
      "trfcheck: line 7, column 81: #6 Frey, Flo has 2.5 points, but the results add up to 3.0",
    ]
  })
}

test "a wrong ruling is a wrong command line" with scenarios {
  with_report(harbour, () => {
    expect run_command("repair in.trf --set 4:2-3:0/1,4:3:H")
      == stopped(2, "the ruling \"4:3:H\" gives #3 a second entry in round 4")

    expect run_command("repair in.trf --set ''").exit_code == 2
  })
}

test "a slip and a game that's left off are repaired, and all else is kept" with scenarios {
  text = untidy_harbour.replace("\n", "\r\n")
  with_report(text, () => {
    run = run_command("repair in.trf")
    expect run.exit_code == 0
    expect run.stdout == text
      .replace("0005 b 1  0006 b 0", "0005 b 1  0001 w =  0006 b 0")
      .replace("0006 b 0            0004", "0006 b 0  0004 b -  0004")
    expect run.stderr.lines() == [
      "trfcheck: round 2, #2 Bell, Ben: 0006 b 0 becomes blank (slipped)",
      "trfcheck: round 3, #2 Bell, Ben: 0003 w 1 becomes 0006 b 0 (slipped)",
      "trfcheck: round 4, #2 Bell, Ben: blank becomes 0003 w 1 (slipped)",
      "trfcheck: round 2, #2 Bell, Ben: blank becomes 0001 w = (left off)",
      "trfcheck: round 3, #5 Egan, Ed: blank becomes 0004 b - (left off)",
    ]
  })
}

test "a last round that others played is filled in, and lookalike lines are kept" with scenarios {
  header = """
    012 Junior Open 2027 - U12
    022 1200 W 1st Street
    122 90 min + 30 s
    132{" ".repeat(88)}27/01/02  27/01/03  27/01/04
    XXR 5
    """
  text = corrected.replace("012 Riverside Club Rapid", header)
    + "{"013 Riverside 2".pad_end(36)}0005 0006 0007\n### {late_entry}"
  with_report(text.replace("0002 b =  0003 w 1", "0002 b ="), () => {
    expect run_command("repair in.trf") == CommandResult {
      stdout: text,
      stderr: "trfcheck: round 3, #1 Hale, Ingrid: blank becomes 0003 w 1 (left off)\n",
    }
  })
}

test "a ruling's entry shows that a round was played, so a game in it is filled in" with scenarios {
  text = """
    001    1      Ames, Ada                         2010                             1.5       0002 w 1  0003 b =
    001    2      Bell, Ben                         1950                             1.0       0001 b 0
    001    3      Cole, Cy                          1880                             1.5       0000 - U

    """
  stdout = """
    001    1      Ames, Ada                         2010                             1.5       0002 w 1  0003 b =
    001    2      Bell, Ben                         1950                             1.0       0001 b 0  0000 - U
    001    3      Cole, Cy                          1880                             1.5       0000 - U  0001 w =

    """
  with_report(text, () => {
    run = run_command("repair in.trf --set 2:2:U")
    expect run.exit_code == 0 and run.stdout == stdout
    expect run.stderr.lines() == [
      "trfcheck: round 2, #2 Bell, Ben: blank becomes 0000 - U (ruling)",
      "trfcheck: round 2, #3 Cole, Cy: blank becomes 0001 w = (left off)",
    ]
  })
}

test "an entry that's typed twice doesn't become a game, without a ruling" with scenarios {
  stderr = """
    Round 4: #3 Müller, Jonas names #1 Hale, Ingrid, who doesn't name them back
      line 5  #3 Müller, Jonas  0001 b 0
      line 3  #1 Hale, Ingrid   0000 -
      No change to a single field settles this.

    1 conflict and 0 wrong totals in 7 players and 4 rounds.

    """
  text = corrected.replace("0007 b 1  0001 b 0", "0007 b 1  0001 b 0  0001 b 0")
  with_report(text, () => {
    expect run_command("repair in.trf") == CommandResult { exit_code: 1, stderr }
    expect run_command("repair in.trf --set 4:1-3:1/0").stdout
      == text.replace("0002 b =  0003 w 1", "0002 b =  0003 w 1  0003 w 1")
  })
}

test "a game that's typed on the wrong line goes to that player, unless it's ruled" with scenarios {
  text = corrected
    .replace("0003 b -\n", "0003 b -  0006 w 1\n")
    .replace("0001 b 0  0006 w 1", "0001 b 0          ")
  with_report(text, () => {
    expect run_command("repair in.trf").stdout == text.replace("0005 b 0", "0004 b 0")
    expect run_command("repair in.trf --set 2:5-6:1/0,2:4:Z").stdout
      == corrected.replace("0003 b -\n", "0003 b -  0000 - Z\n")
  })
}

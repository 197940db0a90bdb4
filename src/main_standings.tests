// Runs `standings`, on whole reports and with `--round`.
import server/scenarios { CommandResult, run_command }
import ./main as program
import ./runs { refused, stopped, with_report }
import ./samples { player_line, report_text }

// Gray entered in round 2.
const three_rounds = """
  012 Harbour Open
  001    1      Ames, Ada                         2010                             2.5       0004 w 1  0002 b =  0003 w 1
  001    2      Bell, Ben                         1950                             1.5       0005 b 1  0001 w =  0006 b 0
  001    3      Cole, Cy                          1880                             1.5       0006 w =  0004 b 1  0001 b 0
  001    4      Dunn, Di                          1790                             1.0       0001 b 0  0003 w 0  0000 - U
  001    5      Egan, Ed                          1700                             1.0       0002 w 0  0000 - Z  0007 b 1
  001    6      Frey, Flo                         1640                             2.5       0003 b =  0007 w 1  0002 w 1
  001    7      Gray, Gus                                                          0.0                 0006 b 0  0005 w 0

  """

// Round 4 is paired and has one result so far, and Dunn has asked for a bye in round 5.
const under_way = """
  012 Harbour Open
  001    1      Ames, Ada                         2010                             2.5       0004 w 1  0002 b =  0003 w 1  0006 b
  001    2      Bell, Ben                         1950                             1.5       0005 b 1  0001 w =  0006 b 0  0003 w
  001    3      Cole, Cy                          1880                             1.5       0006 w =  0004 b 1  0001 b 0  0002 b
  001    4      Dunn, Di                          1790                             1.5       0001 b 0  0003 w 0  0000 - U  0005 w 0  0000 - H
  001    5      Egan, Ed                          1700                             2.0       0002 w 0  0000 - Z  0007 b 1  0004 b 1
  001    6      Frey, Flo                         1640                             2.5       0003 b =  0007 w 1  0002 w 1  0001 w
  001    7      Gray, Gus                                                          1.0                 0006 b 0  0005 w 0  0000 - U

  """

test "standings counts the results, whatever the points column says" with scenarios {
  with_report(player_line(1, "Ann", "0000 - H", points: "4.0"), () => {
    expect run_command("standings in.trf --tiebreaks WIN") == CommandResult {
      stdout: "Rank  No.  Name  Points  WIN\n   1    1  Ann      0.5    0\n",
      stderr: "trfcheck: line 1, column 81: #1 Ann has 4.0 points, but the results add up to 0.5\n",
    }

    expect run_command("standings in.trf --tiebreaks luck").exit_code == 2
  })
}

test "each system has its usual tiebreaks" with scenarios {
  with_report(report_text(["0002 w 1", "0001 b 0"]), () => {
    expect run_command("standings in.trf").stdout.lines()[0].ends_with("Points  BH-C1   BH    SB")
    expect run_command("standings in.trf --system round-robin").stdout
      .lines()[0]
      .ends_with("Points   DE  WIN    SB")
  })
}

test "all nine tiebreaks, in a Swiss with byes, a forfeit and a withdrawal" with scenarios {
  text = """
    001    1      Ames, Ada                         2010                             2.5       0004 w 1  0002 b =  0003 w 1  0006 b 0
    001    2      Bell, Ben                         1950                             2.5       0005 b 1  0001 w =  0000 - H  0003 w =
    001    3      Cole, Cy                          1880                             2.5       0006 w +  0005 w 1  0001 b 0  0002 b =
    001    4      Dunn, Di                          1790                             0.5       0001 b 0  0006 w D
    001    5      Egan, Ed                          1700                             1.0       0002 w 0  0003 b 0  0006 w 0  0000 - U
    001    6      Frey, Flo                                                          2.5       0003 b -  0004 b D  0005 b 1  0001 w 1

    """
  stdout = """
    Rank  No.  Name       Points   DE   BH  BH-C1  BH-M1    SB   PS  WIN  WON  BPG
       1    1  Ames, Ada     2.5  0.0  9.0    7.5    5.0  5.25  7.5    2    2    2
       2    3  Cole, Cy      2.5  0.0  8.5    7.5    5.0  4.75  7.5    2    1    2
       3    2  Bell, Ben     2.5  0.0  8.5    6.0    3.5  4.75  7.0    1    1    1
       4    6  Frey, Flo     2.5  0.0  7.5    5.0    2.5  4.25  4.5    2    2    2
       5    5  Egan, Ed      1.0  0.0  8.5    7.5    5.0  1.00  1.0    1    0    1
       6    4  Dunn, Di      0.5  0.0  6.0    5.5    3.0  1.25  1.5    0    0    1

    """
  with_report(text, () => {
    expect run_command("standings in.trf -t DE,BH,BH-C1,BH-M1,SB,PS,WIN,WON,BPG")
      == CommandResult { stdout }
  })
}

test "a round robin with free rounds and a forfeit is ranked by its own tiebreaks" with scenarios {
  text = """
    001    1      Ames, Ada                         2010                             2.5       0000 - Z  0002 w 1  0003 b 0  0004 w +  0005 b =
    001    2      Bell, Ben                         1950                             2.5       0005 w 1  0001 b 0  0000 - Z  0003 w 1  0004 b =
    001    3      Cole, Cy                          1880                             1.5       0004 w =  0005 b 0  0001 w 1  0002 b 0  0000 - Z
    001    4      Dunn, Di                          1790                             2.0       0003 b =  0000 - Z  0005 w 1  0001 b -  0002 w =
    001    5      Egan, Ed                          1700                             1.5       0002 b 0  0003 w 1  0004 b 0  0000 - Z  0001 w =

    """
  stdout = """
    Rank  No.  Name       Points   DE  WIN    SB
       1    1  Ames, Ada     2.5  1.0    2  5.25
       2    2  Bell, Ben     2.5  0.0    2  4.00
       3    4  Dunn, Di      2.0  0.0    1  3.50
       4    5  Egan, Ed      1.5  1.0    1  2.75
       5    3  Cole, Cy      1.5  0.0    1  3.50

    """
  with_report(text, () => {
    expect run_command("standings in.trf --system round-robin") == CommandResult { stdout }
  })
}

test "--round leaves out the later games and byes" with scenarios {
  stdout = """
    Rank  No.  Name       Points  BH-C1   BH    SB
       1    2  Bell, Ben     1.5    1.5  2.0  1.25
       2    1  Ames, Ada     1.5    1.5  1.5  0.75
       2    3  Cole, Cy      1.5    1.5  1.5  0.75
       2    6  Frey, Flo     1.5    1.5  1.5  0.75
       5    4  Dunn, Di      0.0    1.5  3.0  0.00
       6    5  Egan, Ed      0.0    1.5  1.5  0.00
       6    7  Gray, Gus     0.0    1.5  1.5  0.00

    """
  with_report(each(three_rounds, under_way), () => {
    expect run_command("standings in.trf --round {each("2", "02")}") == CommandResult { stdout }
  })
}

test "--round works with a system, tiebreaks and standard input" with scenarios {
  input = """
    001    1      Ames, Ada                         2010                             1.5       0004 w 1  0002 w =  0003 b
    001    2      Bell, Ben                         1950                             1.5       0003 w 1  0001 b =  0004 b -
    001    3      Cole, Cy                          1880                             0.5       0002 b 0  0004 w =  0001 w
    001    4      Dunn, Di                          1790                             1.5       0001 b 0  0003 b =  0002 w +

    """
  stdout = """
    Rank  No.  Name       Points   DE  WIN   PS
       1    1  Ames, Ada     1.5  0.5    1  2.5
       1    2  Bell, Ben     1.5  0.5    1  2.5
       3    3  Cole, Cy      0.5  0.5    0  0.5
       3    4  Dunn, Di      0.5  0.5    0  0.5

    """
  scenarios.run(program.main, autostart: false, () => {
    expect run_command("standings - --round 2 --system round-robin -t DE,WIN,PS", input)
      == CommandResult { stdout }
  })
}

test "--round lists a later entrant, and compares totals with the whole line" with scenarios {
  stdout = """
    Rank  No.  Name       Points   BH  WIN
       1    1  Ames, Ada     1.0  0.0    1
       1    2  Bell, Ben     1.0  0.0    1
       3    3  Cole, Cy      0.5  0.5    0
       3    6  Frey, Flo     0.5  0.5    0
       5    4  Dunn, Di      0.0  1.0    0
       5    5  Egan, Ed      0.0  1.0    0
       7    7  Gray, Gus     0.0  0.0    0

    """
  with_report(three_rounds.replace("2.5       0003 b =", "1.5       0003 b ="), () => {
    expect run_command("standings in.trf --round 1 -t BH,WIN") == CommandResult {
      stdout,
      stderr: "trfcheck: line 7, column 81: #6 Frey, Flo has 1.5 points, but the results add up to 2.5\n",
    }
  })
}

test "pairings stop the standings, unless they come after --round" with scenarios {
  stdout = """
    Rank  No.  Name       Points  BH-C1   BH    SB
       1    1  Ames, Ada     2.5    3.0  4.0  3.25
       2    6  Frey, Flo     2.5    3.0  3.0  2.25
       3    2  Bell, Ben     1.5    5.0  6.0  2.25
       3    3  Cole, Cy      1.5    5.0  6.0  2.25
       5    4  Dunn, Di      1.0    4.0  5.0  1.00
       6    5  Egan, Ed      1.0    1.5  2.5  0.00
       7    7  Gray, Gus     0.0    3.5  3.5  0.00

    """
  with_report(under_way, () => {
    expect run_command("standings in.trf --round 3") == CommandResult { stdout }
    expect run_command("standings in.trf{each("", " --round 4", " --round 5")}") == refused
  })
}

test "a conflict after --round stops the standings, unless it's a pairing" with scenarios {
  (was, now) = each(
    ("0004 b 1\n", "0004 b 0\n"),
    ("0004 b 1\n", "0004 b\n"),
    ("0006 b\n", "0006 w\n"),
    ("  0006 b\n", "\n"),
  )
  with_report(under_way.replace(was, now), () => {
    expect run_command("standings in.trf --round 3") == refused
  })
}

test "a round that the report doesn't have is a wrong command line" with scenarios {
  round = each("0", "6", "-1", "+2", "2.0", " 2", "two", "-x", "", "99999999999999999999")
  with_report(under_way, () => {
    expect run_command("standings in.trf --round '{round}'")
      == stopped(2, "--round \"{round}\" isn't a round of the report, which has 5 rounds")
  })
}

test "before the first round, there's none to give --round" with scenarios {
  with_report(report_text(["", "0000 -"]), () => {
    expect run_command("standings in.trf --round 1")
      == stopped(2, "--round \"1\" isn't a round of the report, which has 0 rounds")
  })
}

test "only standings takes --round" with scenarios {
  with_report(three_rounds, () => {
    run = run_command("{each("check", "clean", "repair")} in.trf --round 2")
    expect run.exit_code == 2 and run.stdout == "" and run.stderr.contains("unknown option --round")
  })
}

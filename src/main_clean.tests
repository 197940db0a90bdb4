// Runs `clean`, with and without `--remove-no-shows`.
import server/scenarios { CommandResult, read_file, run_command, write_file }
import ./main as program
import ./runs { stopped, with_report }
import ./samples { corrected, player_line, quad, report_text }

// Bell never came, Ives only has a bye, and the start numbers have gaps.
const with_no_show = """
  001    1      Ames, Ada                         2010                             2.0       0002 w +  0004 b 1
  001    2      Bell, Ben                         1950                             0.0       0001 b -  0000 - Z
  001    4      Dunn, Di                          1790                             0.5       0007 w =  0001 w 0
  001    7      Gray, Gus                                                          1.5       0004 b =  0000 - U
  001    9      Ives, Ida                         1500                             0.5                 0000 - H

  """

test "clean corrects the totals, so that its report passes check" with scenarios {
  with_report(player_line(1, "Ann", "0000 - H", points: "4.0"), () => {
    expect run_command("check in.trf").exit_code == 1
    expect run_command("clean in.trf -o out.trf").exit_code == 0
    expect read_file("out.trf") == run_command("clean in.trf").stdout
    expect run_command("check out.trf").exit_code == 0
  })
}

test "clean sorts the players, tidies their entries and recounts the header" with scenarios {
  text = """
    012 Harbour Club Night
    062 9
    072
    001    5      Egan, Ed                                                                                  1 W =  0002 b L
    ### entered late
    001    1      Ames, Ada                         2010                             2.5       0002 w 1  0005 b =  0000 - U
    001    2      Bell, Ben                         1950                             0.5       0001 b 0  0000   h  0005 w W
    ### | 1  an earlier table

    """
  cleaned = """
    012 Harbour Club Night
    062 3
    072 2
    001    1      Ames, Ada                         2010                             2.5    1  0002 w 1  0005 b =  0000 - U
    001    2      Bell, Ben                         1950                             1.5    2  0001 b 0  0000 - H  0005 w W
    001    5      Egan, Ed                                                           0.5    3            0001 w =  0002 b L
    ### entered late
    ### | Rank  No.  Name       Points  BH-C1   BH    SB
    ### |    1    1  Ames, Ada     2.5    4.0  4.5  4.25
    ### |    2    2  Bell, Ben     1.5    3.0  4.5  1.25
    ### |    3    5  Egan, Ed      0.5    4.0  4.5  1.25

    """
  with_report(text.replace("\n", "\r\n"), () => {
    expect run_command("clean in.trf") == CommandResult {
      stdout: cleaned.replace("\n", "\r\n"),
      stderr: "trfcheck: line 7, column 81: #2 Bell, Ben has 0.5 points, but the results add up to 1.5\n",
    }
  })
}

test "clean replaces every line that begins as its standings do" with scenarios {
  with_report("### Prizes\n### | 1 | Ames | 100 |\n{quad}", () => {
    stdout = run_command("clean in.trf").stdout
    expect stdout.starts_with("### Prizes\n001 ") and not stdout.contains("100 |")
  })
}

test "clean refuses a score of 100" with scenarios {
  with_report(report_text(["0000 - F  ".repeat(100)]), () => {
    expect run_command("clean in.trf")
      == stopped(1, "line 1: the points column can't hold 100 points or more")
  })
}

// Without Ann's Latin-1 byte, the rest would be taken for UTF-8, and Bob's columns would slip.
test "a clean report that wouldn't read back isn't written" with scenarios {
  text = report_text(["", "0000 - U"]).bytes.replace("Ann", ['A', 0xf1, 'n']).replace("Bob", "Bó")
  scenarios.run(program.main, autostart: false, () => {
    write_file("in.trf", text)
    expect run_command("clean in.trf -o kept.trf").exit_code == 0
    expect run_command("check kept.trf").exit_code == 0

    run = run_command("clean in.trf --remove-no-shows -o out.trf")
    expect run.exit_code == 1
      and run.stderr.ends_with(
        "trfcheck: the clean report wouldn't read back the same, perhaps because it mixes encodings\n"
      )
    expect scenarios.read_file_bytes("out.trf") is none
  })
}

test "a no-show is removed only on request, from the teams too" with scenarios {
  team = "013 Rooks".pad_end(36)
  text = report_text(["0002 w -", "0001 b +  0003 w 1", "0000 - Z  0002 b 0"])
  with_report("062 3\n{text}{team}   1    3\n", () => {
    expect run_command("clean in.trf").stdout.contains("Ann")

    run = run_command("clean in.trf --remove-no-shows")
    expect run.exit_code == 0 and run.stderr == "trfcheck: removing #1 Ann, who never came\n"
    expect run.stdout.lines()[..4] == [
      "062 2",
      "001    1      {"Bob".pad_end(66)} 2.0    1  0000 - +  0002 w 1",
      "001    2      {"Cy".pad_end(66)} 0.0    2  0000 - Z  0001 b 0",
      "{team}   2",
    ]
  })
}

test "removal closes the gaps in the numbers, and keeps a forfeit and a bye" with scenarios {
  stdout = """
    062 4
    072 3
    001    1      Ames, Ada                         2010                             2.0    1  0000 - +  0002 b 1
    001    2      Dunn, Di                          1790                             0.5    3  0003 w =  0001 w 0
    001    3      Gray, Gus                                                          1.5    2  0002 b =  0000 - U
    001    4      Ives, Ida                         1500                             0.5    3            0000 - H
    013 Harbour 2                          3    1
    ### | Rank  No.  Name       Points  WIN  WON
    ### |    1    1  Ames, Ada     2.0    2    1
    ### |    2    3  Gray, Gus     1.5    1    0
    ### |    3    2  Dunn, Di      0.5    0    0
    ### |    3    4  Ives, Ida     0.5    0    0

    """
  with_report("062 5\n072 4\n{with_no_show}{"013 Harbour 2".pad_end(36)}0007 0002 0001\n", () => {
    expect run_command("clean in.trf --remove-no-shows -t WIN,WON")
      == CommandResult { stdout, stderr: "trfcheck: removing #2 Bell, Ben, who never came\n" }
  })
}

test "removal is refused if it would leave nobody, or a stale start number" with scenarios {
  (text, message) = each(
    (report_text(["", ""]), "nobody has played or scored, so nobody would be left"),
    (
      "XXZ 2\n{report_text(["", "0000 - U"])}",
      "line 1 can't be renumbered: a line of this kind may hold start numbers",
    ),
    (
      "{with_no_show}XXP 1 7\n",
      "line 6 can't be renumbered: a line of this kind may hold start numbers",
    ),
  )
  with_report(text, () => {
    expect run_command("clean in.trf --remove-no-shows") == stopped(1, message)
  })
}

test "the number at the end of a team's name doesn't become a member" with scenarios {
  name = each("Juniors Team 2", "Riverside Chess Club Junior Team 2")
  with_report("{corrected}013 {name}    5    6    7\n", () => {
    expect run_command("clean in.trf --remove-no-shows") == stopped(
      1,
      "line 10 can't be renumbered: the team's name runs into its members, who belong in columns 37-40, 42-45 and so on",
    )
  })
}

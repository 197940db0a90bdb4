// Runs the commands on reports that can't be read, and on sound ones that look a little like them.
import server/scenarios { CommandResult, read_file, run_command }
import ./runs { stopped, unreadable, with_report }
import ./samples {
  corrected, joined_player, late_entry, player_line, quad, report_text, stray_player, stray_rounds,
}

const quad_passed = CommandResult {
  stdout: "0 conflicts and 0 wrong totals in 4 players and 3 rounds.\n",
}

test "a report that can't be read exits with 2" with scenarios {
  with_report(report_text(["0002 x 1"]), () => {
    expect run_command("check in.trf")
      == unreadable("line 1, column 97", "expected a color (w, b or -), but found \"x\"")

    expect run_command("check missing") == stopped(2, "\"missing\": no such file or folder")
  })
}

test "a report that asks for other scoring isn't passed, ranked or rewritten" with scenarios {
  command = each("check", "standings", "clean", "clean -o out.trf", "repair", "repair -o out.trf")
  (text, place, word) = each(
    ("012 Club Quad\nXXS WW=3 BW=3 WD=1 BD=1\n{quad}", "line 2, column 5", "WW=3"),
    ("{quad}XXS WW=1 BW=1 PAB=0.5\n", "line 5, column 15", "PAB=0.5"),
    ("XXS 3-1-0\n{quad}", "line 1, column 5", "3-1-0"),
  )
  with_report(text, () => {
    expect run_command("{command} in.trf")
      == unreadable(place, "XXS has \"{word}\", but only 1-½-0 scoring is supported")

    expect read_file("out.trf") is none
  })
}

test "an XXS line that asks for 1-½-0 is accepted, and copied" with scenarios {
  header = "### XXS WW=3 BW=3\nXXS W=1 BW=1.0 D=0.5 HPB=0.50 PAB=1.00 FL=0 ZPB=0.0\nXXS\n"
  with_report(header + quad, () => {
    expect run_command("check in.trf") == quad_passed
    expect run_command("clean in.trf").stdout.starts_with(header)
  })
}

test "a bye that was wrapped onto the next line isn't lost" with scenarios {
  bye = each("0000 - U", "0000   U")
  with_report(corrected.replace("0005 b 0  0000 - U", "0005 b 0\n{bye}"), () => {
    expect run_command("{each("standings", "clean")} in.trf")
      == unreadable("line 9, column 1", stray_rounds)
  })
}

test "wrapped rounds aren't lost when their first opponent begins like a kind of line"
    with scenarios {
  (typed, number) = each(("0119", 119), ("0120", 120), ("122", 122))
  text = player_line(1, "Ames, Ada", "")
    + "{typed} w 1  0000 - H\n"
    + player_line(number, "Bell, Ben", "0001 b 0  0000 - U")
  with_report(text, () => {
    expect run_command("repair in.trf") == unreadable("line 2, column 1", stray_rounds)
  })
}

test "a late entry that's joined to the last line doesn't vanish" with scenarios {
  last = each("072 6", "XXR 5", "{"013 Riverside".pad_end(36)}0005 0006 0007")
  with_report(corrected + last + late_entry, () => {
    expect run_command("{each("check", "clean")} in.trf")
      == unreadable("line 10, column {last.size + 1}", joined_player)
  })
}

test "a player who's joined to another player's short line doesn't vanish" with scenarios {
  with_report("001    1      Ames, Ada001    2      Bell, Ben\n", () => {
    expect run_command("check in.trf") == unreadable("line 1, column 24", joined_player)
  })
}

test "a late entry whose code is mistyped as another kind of line's doesn't vanish" with scenarios {
  with_report(corrected + each("012", "013") + late_entry[3..], () => {
    expect run_command("check in.trf") == unreadable("line 10, column 1", stray_player)
  })
}

test "a player with a mistyped code and no rounds yet doesn't vanish" with scenarios {
  with_report("{quad}OO1    5      {"Egan".pad_end(34)}1800\n", () => {
    expect run_command(each("check in.trf", "standings in.trf", "clean in.trf"))
      == unreadable("line 5, column 1", stray_player)
  })
}

test "a comment, or another kind of line about a player, isn't taken for a player's line"
    with scenarios {
  others = """
    XXA    1  1.0  1.0  0.0
    XXP 2 3
    ###    5      Egan                              1800
    NAT    2      Bell                              1650

    """
  with_report(each(quad + others, others + quad), () => {
    expect run_command("check in.trf") == quad_passed
  })
}

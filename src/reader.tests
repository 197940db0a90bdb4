import ./entries { Entry, blank_entry }
import ./samples { messages_for, player_line, report_text, stray_player, tournament_of }
import ./text_file { LineEnding }
import ./tournament { Player }

const full_line = "001   12 wWGM Hale, Ingrid                      2311 NOR     1503014 1990/11/30  1.5    3  0007 w 1     9 B d"

// Returns `full_line` with some text written over it.
fn overtyped(column: Int, text: Str) -> Text {
  "{full_line[..column - 1]}{text}{full_line[column - 1 + text.size..]}"
}

test "every field of a player's line is read" {
  report = read_report("012 Open\n{full_line}\n013 Team\n")
  expect report.frame.header == [OtherLine { line_number: 1, text: "012 Open" }]
  expect report.frame.footer == [OtherLine { line_number: 3, text: "013 Team" }]
  expect report.tournament.player(12) == Player {
    line_number: 2,
    name: "Hale, Ingrid",
    details: full_line[9..79],
    is_rated: true,
    stated_points: 3,
    entries: [
      Entry { opponent: 7, color: :white, outcome: :win },
      Entry { opponent: 9, color: :black, outcome: :unrated_draw },
    ],
  }
}

test "fields and rounds may be blank" {
  tournament = tournament_of(["          0000 - H  0000 -  ", "       U", "0001 w"])
  expect tournament.player(1).entries == [blank_entry, Entry { ..blank_entry, outcome: :half_bye }]
  expect tournament.player(2).entries == [Entry { ..blank_entry, outcome: :pairing_bye }]
  expect tournament.player(3).entries == [Entry { opponent: 1, color: :white, outcome: :blank }]
  expect tournament.player(1).stated_points is none
}

test "a report may have any line ending, with or without a byte order mark" {
  ending = each(LineEnding.all)
  text = report_text(["0002 w 1", "0001 b 0"])
  report = read_report(each("", "\u{feff}") + text.replace("\n", ending.text))
  var expected = read_report(text)
  expected.frame.line_ending = ending
  expect report == expected
}

test "a column is a character, in UTF-8 or in Latin-1" {
  line = player_line(1, "Müller", "0000 - H")
  in_utf8 = read_report(line)
  expect in_utf8.tournament.player(1).name == "Müller"
  expect in_utf8.tournament.player(1).points() == 1
  expect read_report(line.bytes.replace("ü", [0xfc]))
    == Report { ..in_utf8, frame: Frame { ..in_utf8.frame, encoding: :latin1 } }
}

test "a bad field is reported with its column" {
  (column, typed, message) = each(
    (5, "   0", "expected a start number, but found \"   0\""),
    (49, "23l1", "expected a rating, but found \"23l1\""),
    (81, "1.25", "expected whole or half points, such as 3.5, but found \"1.25\""),
    (86, "  3=", "expected a rank, but found \"  3=\""),
    (92, " -07", "expected an opponent's start number, but found \" -07\""),
    (96, "\t", "expected a space between fields, but found \"\t\""),
    (97, "x", "expected a color (w, b or -), but found \"x\""),
    (109, "2", "expected a result (1, =, 0, W, D, L, +, -, F, U, H or Z), but found \"2\""),
  )
  expect messages_for(overtyped(column, typed)) == ["line 1, column {column}: {message}"]
}

test "a line that has slipped by a column either way is refused" {
  expect messages_for(full_line.replace("Ingrid ", each("Ingrid", "Ingrid  "))).size == 1
}

// Ten Cyrillic letters take ten bytes more than their columns, which is a whole round.
test "a late entry's line that has slipped by a whole round is refused" {
  line = player_line(1, "Иванов, Иван", "          0000 - H", points: "0.5")
  expect messages_for(line.replace("Иван{" ".repeat(10)}", "Иван")).size == 1
}

test "a birth date isn't taken for points that have slipped" {
  expect messages_for(overtyped(70, each("1990.05.05", "3.5.1990  ", "1990.0    ", "1990      ")))
    == []
}

test "every bad line is reported, including a repeated start number" {
  expect messages_for("{full_line}\n001\n{full_line}") == [
    "line 2, column 5: expected a start number, but found \"    \"",
    "line 3, column 5: start number 12 is already used on line 1",
  ]
}

expect messages_for(" {full_line}") == ["line 1, column 1: a player's line can't be indented"]
expect messages_for("") == ["there are no player lines, which begin with 001"]

test "a player's line isn't overlooked behind the byte order mark of a file that was joined on" {
  expect messages_for("{full_line}\n\u{feff}{player_line(2, "Bob", "0000 - H")}") == [
    "line 2, column 1: a player's line can't begin with a byte order mark or another stray character",
  ]
}

// A single line may have no ending to keep.
expect read_report(full_line).frame.line_ending == :lf

test "a player's line isn't overlooked behind stray characters, or a mistyped code" {
  start = each("\u{a0}001", "\u{200b}001", "\u{1a}001", "> 001", "OO1", "01", "002", "   ")
  bob = player_line(2, "Bob", "0000 - U").replace("001", start)
  expect messages_for("{full_line}\n{bob}").size == 1
}

test "a player's line isn't overlooked behind a byte order mark in a Latin-1 file" {
  bob = player_line(2, "Bob", "0000 - U")
  expect read_report(concat([[0xe9], "\n{full_line}\n\u{feff}{bob}"])) fails Unreadable { .. }
}

test "rounds that were wrapped onto a line of their own aren't overlooked" {
  text =
    "{player_line(1, "Ann", "0002 w 1")}0002 b 0\n{player_line(2, "Bob", "0001 b 0")}0001 w 1\n"
  expect messages_for(text).size == 2
}

test "other lines are kept, even if they're a little like a player's" {
  line = each(
    "012 Open 2024 B 1",
    "013 Rooks 2 B 1",
    "### {full_line}",
    "XXA    1  1.0  1.0",
    "XXP 1001 2",
    "DDD SSSS sTTT NNNN RRRR  1111 1 1  2222 2 2",
    "         1         2         3",
    "- signed by the arbiter",
  )
  expect read_report("{full_line}\n{line}").frame.footer
    == [OtherLine { line_number: 2, text: line }]
}

test "an XXS line is refused at its first word that isn't a usual value" {
  word = each(
    "W",
    "W=",
    "=1",
    "w=1",
    "X=0",
    "W=1=1",
    "W=1,D=0.5",
    "D=.5",
    "D=½",
    "L=-0",
    "W=1.000",
    "W=00001",
    "W=9223372036854775807",
  )
  expect messages_for("XXS  WW=1\t{word} D=1\n{full_line}")
    == ["line 1, column 11: XXS has \"{word}\", but only 1-½-0 scoring is supported"]
}

test "an XXS line is listed with the other lines that can't be read" {
  expect messages_for("001\nXXSW=3\n{overtyped(97, "x")}") == [
    "line 1, column 5: expected a start number, but found \"    \"",
    "line 2, column 4: XXS has \"W=3\", but only 1-½-0 scoring is supported",
    "line 3, column 97: expected a color (w, b or -), but found \"x\"",
  ]
}

test "a line is only taken for a player's if it has both a new start number and a name" {
  line = each(
    "NAT   12      Hale",
    "NAT 0012      Hale",
    "NAT    0      Egan",
    "NAT   5x      Egan",
    "NAT    5      1800 ½ - ?",
    "NAT    5 mWIMx{" ".repeat(33)}x",
    "013   12      Hale",
    "013    5 Club Egan",
  )
  expect messages_for(each("{line}\n{full_line}", "{full_line}\n{line}")) == []
}

test "a mistyped code is listed in order, and a line about an unreadable player isn't" {
  expect messages_for("NAT   12      Hale\nOO1 0005      Egan\n{overtyped(97, "x")}") == [
    "line 2, column 1: {stray_player}",
    "line 3, column 97: expected a color (w, b or -), but found \"x\"",
  ]
}

test "a player with no rounds isn't taken for a team, or lost when the first line's code is cut" {
  (line, listed) = each(("013    5      Egan", 1), ("00\n1    5 wWGM Egan", 2))
  expect messages_for("{line}\n{full_line}") == ["line {listed}, column 1: {stray_player}"]
}

test "a result isn't lost with a blank round that's written as zeros" {
  expect messages_for("{full_line[..97]}\n0  000").size == 1
}

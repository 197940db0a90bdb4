import ./samples { tournament_of }

// The report has three players and two rounds.
fn parsed(lists: [Text]) -> List<Text> {
  tournament = tournament_of(["", "          0000 - H", ""]) catch _ { panic("it can be read") }
  parse_lists(lists, tournament)
    .map(((number, round), entry) => "{round + 1} #{number} {entry.text()}")
}

test "a game goes on both lines, with white first" {
  expect parsed(["2:3-1:1/0"]) == ["2 #3 0001 w 1", "2 #1 0003 b 0"]
  expect parsed(["1:0001-2:l/W"]) == ["1 #1 0002 w L", "1 #2 0001 b W"]
}

test "a game takes just the results that two lines can agree on" {
  (first, second) = (each(Outcome.all).symbol, each(Outcome.all).symbol)
  text = "1:1-2:{first}/{second}"
  if "10 == 01 WL DD LW +- -+ --".words().has("{first}{second}") {
    expect parsed([text]) == ["1 #1 0002 w {first}", "1 #2 0001 b {second}"]
  } else {
    expect parsed([text]) fails malformed(text.trim())
  }
}

test "a player alone takes just a bye or a forfeit, in either case" {
  symbol = "{each(Outcome.all).symbol}"
  text = "2:3:{each(symbol, symbol.lower_ascii())}"
  if "FUHZ+-".contains(symbol) {
    expect parsed([text]) == ["2 #3 0000 - {symbol}"]
  } else {
    expect parsed([text]) fails malformed(text.trim())
  }
}

test "rulings may be spaced out, or in several lists" {
  expect parsed(["1:1:H, 2:1:Z", "1:2:U"]) == ["1 #1 0000 - H", "2 #1 0000 - Z", "1 #2 0000 - U"]
}

test "a malformed ruling is quoted" {
  text = each(
    "",
    "1",
    "1:1",
    "1:1:H:",
    ":1:H",
    "1::H",
    "x:1:H",
    "+1:1:H",
    "-1:1:H",
    "1:+1:H",
    "1:1-:H",
    "1:1:HH",
    "1:1:½",
    "1:1:+/-",
    "1:1-2:+",
    "1:1-2:1-0",
    "1:1-2-3:1/0",
    "1:1-2:1/0/1",
    "1:1 - 2:1/0",
    "99999999999999999999:1:H",
  )
  expect parsed(["2:3:H,{text}"]) fails malformed(text)
}

test "a ruling that doesn't fit the report, or the rulings before it, is quoted" {
  (text, reason) = each(
    ("0:1:H", "names a round that the report doesn't have"),
    ("3:1:H", "names a round that the report doesn't have"),
    ("1:4:H", "names a player that the report doesn't have"),
    ("1:0-1:1/0", "names a player that the report doesn't have"),
    ("1:1-10000:1/0", "names a player that the report doesn't have"),
    ("1:1-1:=/=", "gives #1 a second entry in round 1"),
    ("2:3:H", "gives #3 a second entry in round 2"),
    ("2:1-3:1/0", "gives #3 a second entry in round 2"),
  )
  expect parsed(["2:3:H,{text}"]) fails BadRuling { text, reason }
  expect parsed(["2:3:H", text]) fails BadRuling { text, reason }
}

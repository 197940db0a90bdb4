test "a line that stops early is blank in the later rounds" {
  bye = Entry { opponent: none, color: :neither, outcome: :half_bye }
  player = Player {
    line_number: 1,
    name: "Ann",
    details: "",
    is_rated: false,
    stated_points: none,
    entries: [bye],
  }

  var tournament = Tournament { players: Map() }
  tournament.players[1] = player
  tournament.players[2] = Player { ..player, entries: [bye, bye, bye] }

  expect tournament.round_count() == 3
  expect tournament.entry(1, 0) == bye
  expect tournament.entry(1, 2) == blank_entry
  expect tournament.entry(3, 0) is none
  expect tournament.player(2).points() == 3

  tournament.players[2].set_entry(1, blank_entry)
  tournament.players[2].set_entry(2, blank_entry)
  expect tournament.round_count() == 1
}

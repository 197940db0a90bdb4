import ./samples { tournament_of }

// Each player who stays, as their number, name and entries.
fn after_removal(lines: [Str]) -> List<Text> {
  agreed = Agreed.of(tournament_of(lines)) else panic("the sample has no conflicts")
  remove_no_shows(agreed).agreed.tournament.players.map((number, player) => {
    "{number} {player.name}  {player.entries.map(entry => entry.text()).join("  ")}"
  })
}

test "a no-show goes, and their opponents keep their forfeits" {
  lines: List<Str> = [
    "0002 w -  0003 b -",
    "0001 b +  0004 w 1",
    "0004 w =  0001 w -",
    "0003 b =  0002 b 0",
    "0000 - Z",
  ]
  expect after_removal(lines)
    == ["1 Bob  0000 - +  0003 w 1", "2 Cy  0003 w =  0000 - -", "3 Di  0002 b =  0001 b 0"]
}

test "a player who lost a game, or has points from a bye, stays" {
  expect after_removal(["", "0003 w 0", "0002 b 1", "0000 - H"])
    == ["1 Bob  0002 w 0", "2 Cy  0001 b 1", "3 Di  0000 - H"]
}

test "a forfeit between two players who stay keeps its opponent" {
  expect after_removal(["", "0003 w +", "0002 b -  0000 - U"])
    == ["1 Bob  0002 w +", "2 Cy  0001 b -  0000 - U"]
}

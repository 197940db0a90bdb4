// Reads what the director found on the scoresheets.
import ./agreement
import ./entries { Entry, Number, Outcome }
import ./tournament { Tournament }

// The entry that's ruled for a player in a round.
pub type Rulings = Map<(Number, Size), Entry>

pub data BadRuling { text: Text, reason: Text }

// Each list has rulings such as "3:5-7:1/0" and "2:6:H", with commas between them.
pub fn parse_lists(lists: [Text], tournament: Tournament) -> Rulings {
  round_count = tournament.round_count()
  var rulings: Rulings = Map()
  for list in lists {
    for text in list.split(',') {
      add_ruling(edit rulings, text.trim(), tournament, round_count)
    }
  }

  rulings
}

fn add_ruling(edit rulings: Rulings, text: Str, tournament: Tournament, round_count: Size) {
  [round_text, players, results] = text.split(':').list() else fail malformed(text)
  counted = round_text.parse_digits(10) else fail malformed(text)
  if not 1 <= counted <= round_count {
    fail BadRuling { text, reason: "names a round that the report doesn't have" }
  }

  round = Int(counted) - 1
  numbers = players.split('-').map(digits => read_player(digits, text, tournament))
  outcomes = results.split('/').map(word => {
    [symbol] = word.char_list() else fail malformed(text)
    Outcome.from_symbol(symbol) else fail malformed(text)
  })

  for at, entry in entries_for(numbers, outcomes) else fail malformed(text) {
    if rulings.put((numbers[at], round), entry) is not none {
      fail BadRuling { text, reason: "gives #{numbers[at]} a second entry in round {counted}" }
    }
  }
}

fn read_player(digits: Str, text: Str, tournament: Tournament) -> Number {
  value = digits.parse_digits(10) else fail malformed(text)
  if Number.of(value) is some(number) and tournament.players.has(number) { return number }
  fail BadRuling { text, reason: "names a player that the report doesn't have" }
}

// Returns an entry for each player, unless the results aren't ones that they could have.
fn entries_for(numbers: [Number], outcomes: [Outcome]) -> List<Entry>? {
  match (numbers, outcomes) {
    ([_], [outcome]) if outcome.kind is :bye | :forfeit => [
      Entry { opponent: none, color: :neither, outcome },
    ]
    ([white, black], [first, second]) if agreement.results_match(first, second) => [
      Entry { opponent: black, color: :white, outcome: first },
      Entry { opponent: white, color: :black, outcome: second },
    ]
    else => none
  }
}

fn malformed(text: Str) -> BadRuling {
  BadRuling {
    text,
    reason: "isn't like 3:5-7:1/0, with results that agree, or 2:6:H, with F, U, H, Z, + or -",
  }
}

// The steps of `repair`, in order.
import ./agreement { games_stay_kept, keeps_agreed_games }
import ./draft { Draft }
import ./entries { Number }
import ./rulings { Rulings }
import ./settling { keeps_results }
import ./slips { has_every_result }
import ./tournament { Tournament }

pub fn correct(original: Tournament, rulings: Rulings) -> Draft {
  // Without a ruling, no agreed game changes, and no result is changed or lost.
  claim if rulings.is_empty() { keeps_agreed_games(original, result.tournament) }
  claim if rulings.is_empty() {
    every number: Number { has_every_result(original, result.tournament, number) }
  }

  // Every ruling is obeyed.
  claim every place, entry in rulings { result.tournament.entry(place.0, place.1) == entry }

  // The list of changes starts from this tournament.
  claim identical(result.original, original)

  var draft = Draft(original)
  slips.move_slipped_lines(edit draft)
  spec moved = draft.tournament
  follow_rulings(edit draft, rulings)
  settling.settle_conflicts(edit draft, rulings)
  prove if rulings.is_empty() { keeps_agreed_games(original, draft.tournament) } by {
    games_stay_kept(original, moved, draft.tournament)
  }

  draft
}

fn follow_rulings(edit draft: Draft, rulings: Rulings) {
  claim every place, entry in rulings { draft.tournament.entry(place.0, place.1) == entry }
  claim if rulings.is_empty() { identical(draft, old draft) }

  for (number, round), entry in rulings { draft.set(number, round, entry, :ruling) }
}

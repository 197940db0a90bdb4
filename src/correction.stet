// The steps of `repair`, in order.
import ./draft { Draft }
import ./rulings { Rulings }
import ./tournament { Tournament }

pub fn correct(original: Tournament, rulings: Rulings) -> Draft {
  var draft = Draft(original)
  for (number, round), entry in rulings { draft.set(number, round, entry, :ruling) }
  draft
}

// The steps of `repair`, in order.
import ./draft { Draft }
import ./rulings { Rulings }
import ./settling
import ./slips
import ./tournament { Tournament }

pub fn correct(original: Tournament, rulings: Rulings) -> Draft {
  var draft = Draft(original)
  slips.move_slipped_lines(edit draft)
  for (number, round), entry in rulings { draft.set(number, round, entry, :ruling) }
  settling.settle_conflicts(edit draft, rulings)
  draft
}

// Settles the conflicts that leave no choice.
import ./agreement { find_conflicts }
import ./draft { Draft }
import ./left_off
import ./repairs { Mentions }

pub fn settle_conflicts(edit draft: Draft) {
  conflicts = find_conflicts(draft.tournament)
  mentions = Mentions.among(draft.tournament, conflicts)
  for conflict in conflicts {
    (number, entry) = left_off.find_other_side(
      draft.tournament, conflict.number, conflict.round, mentions,
    ) else continue
    draft.set(number, conflict.round, entry, :left_off)
  }
}

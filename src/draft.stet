// A tournament that's being corrected. The only way to change it also lists the change.
import ./entries { Entry, Number, blank_entry }
import ./findings
import ./tournament { Tournament }

pub table Step | title: Str {
  slipped      | "slipped"
  ruling       | "ruling"
  left_off     | "left off"
  only_repair  | "only repair"
}

pub data Amendment { number: Number, round: Size, was: Entry, now: Entry, step: Step }

// `after` is `before` with this one entry replaced.
pub spec fn is_set(
  before: Tournament,
  number: Number,
  round: Size,
  now: Entry,
  after: Tournament,
) -> Bool {
  before.players.has(number) and every other: Number, at: Size {
    if other == number and at == round {
      after.entry(other, at) == now
    } else {
      after.entry(other, at) == before.entry(other, at)
    }
  }
}

// The entry that's there once these changes have been made in order.
pub spec fn replayed(
  original: Tournament,
  changes: [Amendment],
  number: Number,
  round: Size,
) -> Entry? {
  last = changes.last() else return original.entry(number, round)
  if last.number == number and last.round == round { return last.now }
  replayed(original, changes[..changes.size - 1], number, round)
}

pub type Draft {
  pub readonly original: ProofOnly<Tournament>,
  pub readonly tournament: Tournament,
  pub readonly amendments: List<Amendment>,
}
  // It differs from the original only as listed.
  claim every number: Number, round: Size {
    @tournament.entry(number, round) == replayed(@original, @amendments, number, round)
  }

  // Each change is a real one, and gives the entry that it replaced.
  claim every at, change in @amendments {
    change.was != change.now
      and replayed(@original, @amendments[..at], change.number, change.round) == change.was
  }

pub fn Draft.new(original: Tournament) -> Draft {
  Draft { original: proof_only(original), tournament: original, amendments: [] }
}

pub fn Draft.set(edit self, number: Number, round: Size, now: Entry, step: Step) {
  claim is_set(old @tournament, number, round, now, @tournament)

  edit player = @tournament.players.get(number) else panic("the number is a player's")
  was = player.entry(round)
  if now == was { return }
  player.set_entry(round, now)
  @amendments.push(Amendment { number, round, was, now, step })
}

// Returns a message for each change, in the order that they were made.
pub fn Draft.describe(self) -> List<Text> {
  @amendments.map(change => {
    "round {change.round + 1}, {findings.label(@tournament, change.number)}: "
      + "{show(change.was)} becomes {show(change.now)} ({change.step.title})"
  })
}

fn show(entry: Entry) -> Text {
  if entry == blank_entry { "blank" } else { entry.text().trim_end() }
}

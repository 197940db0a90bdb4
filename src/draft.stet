// A tournament that's being corrected. The only way to change it also lists the change.
import ./entries { Entry, Number, blank_entry }
import ./findings
import ./tournament { Tournament }

pub table Step | title: Str {
  slipped      | "slipped"
  ruling       | "ruling"
  left_off     | "left off"
  only_repair  | "only repair"
}

pub data Amendment { number: Number, round: Size, was: Entry, now: Entry, step: Step }

// `after` is `before` with this one entry replaced.
pub spec fn is_set(
  before: Tournament,
  number: Number,
  round: Size,
  now: Entry,
  after: Tournament,
) -> Bool {
  before.players.has(number) and every other: Number, at: Size {
    if other == number and at == round {
      after.entry(other, at) == now
    } else {
      after.entry(other, at) == before.entry(other, at)
    }
  }
}

pub type Draft {
  pub readonly original: Tournament,
  pub readonly tournament: Tournament,
  pub readonly amendments: List<Amendment>,
}

pub fn Draft.new(original: Tournament) -> Draft {
  Draft { original, tournament: original, amendments: [] }
}

pub fn Draft.set(edit self, number: Number, round: Size, now: Entry, step: Step) {
  claim is_set(old @tournament, number, round, now, @tournament)

  edit player = @tournament.players.get(number) else panic("the number is a player's")
  was = player.entry(round)
  if now == was { return }
  player.set_entry(round, now)
  @amendments.push(Amendment { number, round, was, now, step })
}

// Returns a message for each change, in the order that they were made.
pub fn Draft.describe(self) -> List<Text> {
  @amendments.map(change => {
    "round {change.round + 1}, {findings.label(@tournament, change.number)}: "
      + "{show(change.was)} becomes {show(change.now)} ({change.step.title})"
  })
}

fn show(entry: Entry) -> Text {
  if entry == blank_entry { "blank" } else { entry.text().trim_end() }
}

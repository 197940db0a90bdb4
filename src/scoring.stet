// A scoring line says what results are worth, as in "XXS WW=1 PAB=0.5". It may only repeat the
// values that the standings use.
import ./entries { Outcome }
import ./fields { BadField, parse_points }

pub const scoring_code = "XXS"

pub fn refuse_other_scoring(line: Str) {
  var rest = line.trim_prefix(scoring_code).trim_start()
  while rest.words().first() is some(word) {
    if not is_usual_scoring(word) {
      fail BadField {
        column: line.char_count() - rest.char_count() + 1,
        message: "{scoring_code} has \"{word}\", but only 1-½-0 scoring is supported",
      }
    }

    rest = rest[word.size..].trim_start()
  }
}

fn is_usual_scoring(word: Str) -> Bool {
  (code, some(value)) = word.cut('=') else return false
  outcome_named(code) is some(outcome) and parse_points(value) == outcome.half_points
}

// Where a code has a color, it comes first.
table outcome_named(code: Str) -> Outcome? {
  "W" or "WW" or "BW" => :win
  "D" or "WD" or "BD" => :draw
  "L" or "WL" or "BL" => :loss
  "FW"                => :forfeit_win
  "FL"                => :forfeit_loss
  "FPB"               => :full_bye
  "PAB"               => :pairing_bye
  "HPB"               => :half_bye
  "ZPB"               => :zero_bye
  else                => none
}

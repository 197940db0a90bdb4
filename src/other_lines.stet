// Carries a renumbering through to the lines of a report that aren't players'.
import ./entries { Number }
import ./layout { member_width, team_code, team_name_span }
import ./no_shows { NewNumbers }
import ./report { OtherLine }
import ./tournament { Tournament }

pub data CantRenumber { line_number: Int, reason: Text }

// `before` is the tournament with its old numbers.
pub fn renumber(lines: [OtherLine], before: Tournament, numbers: NewNumbers) -> List<OtherLine> {
  if before.players.all((number, _) => numbers.get(number) == number) { return lines }
  lines.map(line => match line.kind() {
    :without_numbers => line
    :team => OtherLine { ..line, text: renumber_team(line, before, numbers) }
    // Copying it could leave a number that now means somebody else.
    :unknown => fail refusal(line, "a line of this kind may hold start numbers")
  })
}

fn renumber_team(line: OtherLine, before: Tournament, numbers: NewNumbers) -> Text {
  heading = line.text.first_chars(team_name_span.last)
  listed = line.text[heading.size..]
  if not can_tell_name_from_members(heading, listed) {
    fail refusal(
      line,
      "the team's name runs into its members, who belong in columns 37-40, 42-45 and so on",
    )
  }

  var members = List<Text>()
  for word in listed.words() {
    digits = word.parse_digits(10) else fail refusal(line, "\"{word}\" isn't a start number")
    if digits == 0 { continue }  // This is an empty place in the team.
    if Number.of(digits) is some(number) and before.players.has(number) {
      if numbers.get(number) is some(new) { members.push("{new}".pad_start(member_width)) }
    } else {
      fail refusal(line, "team member {digits} isn't in the report")
    }
  }

  (heading + members.join(" ")).trim_end()
}

// `heading` is the line up to the end of the name's columns, and `listed` is the rest.
fn can_tell_name_from_members(heading: Str, listed: Str) -> Bool {
  name = heading.trim_end()
  ends_in_digit = name != team_code and name[name.size - 1].is_digit()
  reaches_column_35 = name.char_count() >= team_name_span.last - 1
  match (ends_in_digit, reaches_column_35) {
    (false, false) => true
    // The name may go on past its columns, and end in a number.
    (false, true) => are_all_in_columns(listed)
    // It may be "Rooks 2", or be padded so short that it takes in a member and shifts the next.
    (true, false) => is_first_in_columns(listed)
    // The members may have slipped by a whole place, so that the rest are still in columns.
    (true, true) => false
  }
}

fn is_first_in_columns(listed: Str) -> Bool {
  listed.words().first() is some(first) and listed.starts_with(first.pad_start(member_width))
}

fn are_all_in_columns(listed: Str) -> Bool {
  listed.bytes.chunks(member_width + 1).all(place => {
    place.trim().is_empty()
      or (place.trim_end().size == member_width and place.words().count() == 1)
  })
}

fn refusal(line: OtherLine, reason: Str) -> CantRenumber {
  CantRenumber { line_number: line.line_number, reason }
}

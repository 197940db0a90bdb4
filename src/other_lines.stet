// Carries a renumbering through to the lines of a report that aren't players'.
import ./entries { Number }
import ./no_shows { NewNumbers }
import ./report { OtherLine, team_code }
import ./tournament { Tournament }

pub data CantRenumber { line_number: Int, reason: Text }

// A team's code and name take this many columns, and its members' start numbers follow.
const team_heading_width = 36
const member_width = 4

// `before` is the tournament with its old numbers.
pub fn renumber(lines: [OtherLine], before: Tournament, numbers: NewNumbers) -> List<OtherLine> {
  if before.players.all((number, _) => numbers.get(number) == number) { return lines }
  lines.map(line => match line.kind() {
    :without_numbers => line
    :team => OtherLine { ..line, text: renumber_team(line, before, numbers) }
    // Copying it could leave a number that now means somebody else.
    :unknown => fail refusal(line, "a line of this kind may hold start numbers")
  })
}

fn renumber_team(line: OtherLine, before: Tournament, numbers: NewNumbers) -> Text {
  heading = line.text.first_chars(team_heading_width)
  listed = line.text[heading.size..]
  if may_hide_a_member(heading, listed) or may_overrun(heading, listed) {
    fail refusal(
      line,
      "the team's name runs into its members, who belong in columns 37-40, 42-45 and so on",
    )
  }

  var members = List<Text>()
  for word in listed.words() {
    digits = word.parse_digits(10) else fail refusal(line, "\"{word}\" isn't a start number")
    if digits == 0 { continue }  // This is an empty place in the team.
    if Number.of(digits) is some(number) and before.players.has(number) {
      if numbers.get(number) is some(new) { members.push("{new}".pad_start(member_width)) }
    } else {
      fail refusal(line, "team member {digits} isn't in the report")
    }
  }

  (heading + members.join(" ")).trim_end()
}

// A name may end in a number, as in "Rooks 2", but so does one that's padded too short to keep the
// members out of its columns. Then the next member isn't in their own columns, or else the line has
// slipped by a whole place, which leaves a digit in column 35.
fn may_hide_a_member(heading: Str, listed: Str) -> Bool {
  name = heading.trim_end()
  if name == team_code or not name[name.size - 1].is_digit() { return false }
  first = listed.words().first() else return true
  name.char_count() >= team_heading_width - 1
    or not listed.starts_with(first.pad_start(member_width))
}

// A name that reaches column 35 may go on past its columns, and end in a number. So what follows it
// is only taken for members if they're all in their own columns.
fn may_overrun(heading: Str, listed: Str) -> Bool {
  heading.trim_end().char_count() >= team_heading_width - 1
    and not listed.bytes.chunks(member_width + 1).all(place => {
      place.trim().is_empty()
        or (place.trim_end().size == member_width and place.words().count() == 1)
    })
}

fn refusal(line: OtherLine, reason: Str) -> CantRenumber {
  CantRenumber { line_number: line.line_number, reason }
}

// Writes a clean report, with its points, ranks and player counts worked out again.
import ./agreement { agrees }
import ./entries { Entry, Number, blank_entry, points_text }
import ./layout { Span }
import ./reader
import ./report { Frame, OtherLine }
import ./standings { Placing, Standings }
import ./tournament { Player, Tournament }

// The layout has no columns for tiebreak scores, so the standings go at the end, as comments.
const standings_prefix = "### | "

// The points column can't hold 100.0 or more.
pub data TooManyPoints { line_number: Int }

// Bytes that were read as Latin-1 can turn into valid UTF-8 once a line is gone.
pub data WontReadBack {}

// `written` has just the players of `ranked`, with the same numbers, details and rounds, and a
// points column that adds up.
spec fn is_copy_of(written: Tournament, ranked: Tournament) -> Bool {
  (every number: Number, round: Size {
    written.entry(number, round) == ranked.entry(number, round)
  })
    and every number, copied in written.players {
      ranked.players.get(number) is some(player)
        and copied.details == player.details
        and copied.stated_points == player.points()
    }
}

pub fn write_report(frame: Frame, standings: Standings) -> List<u8> {
  claim if succeeds {
    reader.read_report(result) returns written
      and is_copy_of(written.tournament, standings.tournament)
      and agrees(written.tournament)
  }

  contents = lay_out(frame, standings)
  written = reader.read_report(contents) catch _ { fail WontReadBack {} }
  if not has_same_players(written.tournament, standings.tournament) { fail WontReadBack {} }
  contents
}

fn has_same_players(written: Tournament, ranked: Tournament) -> Bool {
  claim if result { is_copy_of(written, ranked) }

  ranked.players.all((number, _) => written.players.has(number))
    and written.players.all((number, copied) => {
      ranked.players.get(number) is some(player)
        and copied.entries == player.entries
        and copied.details == player.details
        and copied.stated_points == player.points()
    })
}

fn lay_out(frame: Frame, standings: Standings) -> List<u8> {
  tournament = standings.tournament
  var lines = brought_up_to_date(frame.header, tournament)
  for placing in standings.placings.sorted_by(placing => placing.row.number) {
    lines.push(player_line(tournament.player(placing.row.number), placing))
  }

  lines.append(brought_up_to_date(frame.footer, tournament))
  for line in standings.text().lines() { lines.push("{standings_prefix}{line}") }

  ending = frame.line_ending.text
  frame.encoding.encode(lines.join(ending) + ending)
}

// Recounts the players, and leaves out the standings of an earlier run.
fn brought_up_to_date(lines: [OtherLine], tournament: Tournament) -> List<Text> {
  lines.filter(line => not line.text.starts_with(standings_prefix)).map(line => match line.code() {
    "062" => "062 {tournament.players.size}"
    "072" => "072 {tournament.players.count((_, player) => player.is_rated)}"
    else => line.text
  })
}

fn player_line(player: Player, placing: Placing) -> Text {
  points = points_text(placing.row.points)
  if points.size > layout.points_span.width() {
    fail TooManyPoints { line_number: player.line_number }
  }

  fields: List<Text> = [
    layout.player_code,
    align_right("{placing.row.number}", layout.number_span),
    player.details,
    align_right(points, layout.points_span),
    align_right("{placing.rank}", layout.rank_span),
  ]
  var line = fields.join(" ")
  for entry in player.entries { line.add("  {entry_text(entry)}") }
  line.trim_end()
}

fn align_right(text: Str, span: Span) -> Text { text.pad_start(span.width()) }

pub fn entry_text(entry: Entry) -> Text {
  text = entry.text()
  if entry == blank_entry { " ".repeat(text.size) } else { text }
}

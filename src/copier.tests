import ./samples { player_line, report_text, tournament_of }

// Copies a report, giving its players these rounds.
fn copied(contents: [u8], lines: [Str]) -> List<u8> {
  corrected = Agreed.of(tournament_of(lines)) else panic("the sample has no conflicts")
  write_copy(contents, reader.read_report(contents).tournament, corrected)
}

test "only the entries that changed are written again" {
  before = report_text(["   2 W 1       - h", "   1 W 0  0000 -    0000 - u"])
  after = report_text(["   2 W 1       - h", "0001 b 0  0000 -    0000 - u"])
  expect copied(before, ["0002 w 1  0000 - H", "0001 b 0            0000 - U"]) == after.bytes
}

test "a new blank is written as spaces, unless it ends the line" {
  rounds: List<Str> = ["          0000 - H", ""]
  expect copied(report_text(["0000 - H  0000 - H  0000 - H", "0000 w"]), rounds)
    == report_text(rounds).bytes
}

test "only a line that changed loses its trailing spaces, and it's padded as it needs" {
  trailing = each("", " ", "\t", " ".repeat(200))
  before = "001    1{trailing}\n001    2{trailing}\n"
  after = "{"001    1".pad_end(101)}0000 - H\n001    2{trailing}\n"
  expect copied(before, ["          0000 - H", ""]) == after.bytes
}

fn two_lines(rounds: Str, endings: [Str]) -> Text {
  player_line(2, "Bob", rounds).replace("\n", endings[0])
    + "### | 001 is kept {endings[1]}"
    + player_line(1, "Ann", rounds).replace("\n", endings[2])
}

test "each line keeps its place and its own ending" {
  endings: List<Str> = [
    each("\n", "\r\n", "\r", "\r\r\n", "\n\r"),
    each("\n", "\r\n", "\r"),
    each("", "\n", "\r\n", "\r", "\n\n"),
  ]
  expect copied(two_lines("0000 - Z", endings), ["0000 - H", "0000 - H"])
    == two_lines("0000 - H", endings).bytes
}

// The last name is Latin-1 only because of the other line.
test "a column is a character, and byte order marks and encodings are kept" {
  (marks, name, other): (Str, List<u8>, List<u8>) = each(
    ("", concat(["Жé♞"]), concat(["é"])),
    ("\u{feff}", concat(["Жé♞"]), concat(["é"])),
    ("\u{feff}\u{feff}", concat(["Ann"]), concat(["é"])),
    ("", ['A', 0xf1, 0x85], concat(["e"])),
    ("\u{feff}", ['A', 0xf1, 0xff], concat(["e"])),
    ("", concat(["Bó"]), [0xe9]),
  )
  [before, after] = ["0000 - Z", "0000 - H"].map(rounds => {
    concat([marks, report_text([rounds]).bytes.replace("Ann", name), "012 ", other])
  }) else panic("there are two")

  expect copied(before, ["0000 - H"]) == after
}

test "a copy with another entry, or other players, doesn't pass for the corrected one" {
  corrected = tournament_of(["0000 - H", ""])
  expect reads_back_as(report_text(["0000 - h", "0000 -"]), corrected)
  expect not reads_back_as(report_text(["0000 - Z", ""]), corrected)
  expect not reads_back_as(report_text(["0000 - H"]), corrected)
  expect not reads_back_as(report_text(["0000 - H", "", ""]), corrected)
  expect not reads_back_as(report_text(["0000 - H", "0000 - ?"]), corrected)
}

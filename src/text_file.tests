test "a file's lines decode and encode back to the same bytes" (choices: List<u8>) {
  pieces: List<List<u8>> =
    ["a", "é", "\r", "\n", "\u{feff}"].map(text => copy text.bytes) + [[0xe9]]
  contents = choices.flat_map(choice => copy pieces[Int(choice) % pieces.size])
  file = TextFile(contents)
  var changed = Map<Int, Text>()
  for index, text in file.all_lines() { changed[index + 1] = text }
  expect file.with_lines(Map()) == contents
  expect file.with_lines(changed) == contents
}

test "a line ends at LF, CR LF or CR" {
  expect TextFile("a\nb\r\nc\r\r\n\n\rd").all_lines() == ["a", "b", "c", "", "", "", "d"]
}

test "of mixed line endings, CR LF is preferred, and then LF" {
  expect TextFile("a\rb\nc\r\n").line_ending() == :crlf
  expect TextFile("a\rb\n").line_ending() == :lf
}

test "a UTF-8 file may begin with two byte order marks, and another file with one" {
  marks = "\u{feff}".repeat(3)
  expect TextFile(marks).marks.size == 6
  expect TextFile(concat([marks, [0xe9]])).marks.size == 3
}

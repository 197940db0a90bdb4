// How a report's bytes make lines of text. Reading, cleaning and copying all go by this.

// A file that isn't UTF-8 is read as Latin-1, which has a character for every byte. So names in any
// single-byte encoding are written back unchanged.
pub type Encoding = utf8 | latin1

fn Encoding.decode(self, line: [u8]) -> Text {
  match self {
    // Nothing is lost, since the whole file is UTF-8 and a line never ends inside a character.
    :utf8 => line.utf8_lossy()
    :latin1 => Text.from_latin1(line)
  }
}

pub fn Encoding.encode(self, text: Str) -> List<u8> {
  match self {
    :utf8 => copy text.bytes
    // Only the standings can have a character outside Latin-1: the mark for an unprintable one.
    :latin1 => text.char_list().map(char => u8.of(Int(char)) else '?')
  }
}

pub table LineEnding | text: Str {
  lf                 | "\n"
  crlf               | "\r\n"
  cr                 | "\r"
}

// One file may mix its line endings, and its last line needn't have one.
type Line { bytes: [u8], ending: LineEnding? }

pub type TextFile {
  // Any byte order marks, which come before the first column.
  marks: [u8],
  pub readonly encoding: Encoding,
  lines: List<Line>,
}

const byte_order_mark = "\u{feff}"
const line_breaks = ascii_set("\r\n")

pub fn TextFile.new(contents: [u8]) -> TextFile {
  encoding: Encoding = if contents.utf8() is none { :latin1 } else { :utf8 }

  // Any file may begin with one mark, and a UTF-8 file with a second.
  var rest = contents.strip_prefix(byte_order_mark) else contents
  if encoding is :utf8 { rest = rest.strip_prefix(byte_order_mark) else rest }
  TextFile { marks: contents[..contents.size - rest.size], encoding, lines: split_lines(rest) }
}

fn split_lines(contents: [u8]) -> List<Line> {
  var lines = List<Line>(), rest = contents
  while not rest.is_empty() {
    end = rest.find_in(line_breaks) else rest.size
    ending = ending_at_start(rest[end..])
    lines.push(Line { bytes: rest[..end], ending })
    rest = rest[end + (ending?.text.size else 0)..]
  }

  lines
}

fn ending_at_start(bytes: [u8]) -> LineEnding? {
  match bytes {
    ['\r', '\n', ..] => :crlf
    ['\r', ..] => :cr
    ['\n', ..] => :lf
    else => none
  }
}

// Lines count from 1, as an editor shows them. The text has no line ending.
pub fn TextFile.line(self, line_number: Int) -> Text {
  @encoding.decode(@lines[line_number - 1].bytes)
}

pub fn TextFile.all_lines(self) -> List<Text> { @lines.map(line => @encoding.decode(line.bytes)) }

// Returns the file with new text on some lines, by their numbers, and every other byte as it was.
pub fn TextFile.with_lines(self, changed: Map<Int, Text>) -> List<u8> {
  var bytes = copy @marks
  for index, line in @lines {
    if changed.get(index + 1) is some(text) {
      bytes.extend(@encoding.encode(text))
    } else {
      bytes.extend(line.bytes)
    }

    if line.ending is some(ending) { bytes.extend(ending.text) }
  }

  bytes
}

// The one ending that stands for the file's style, even if it has several or none.
pub fn TextFile.line_ending(self) -> LineEnding {
  preferred: [LineEnding; 3] = [:crlf, :lf, :cr]
  preferred.first_where(ending => @lines.any(line => line.ending == ending)) else :lf
}

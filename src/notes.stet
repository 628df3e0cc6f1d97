// A note is a line of the bulletin that begins with #. Notes are taken out before anything else
// looks at the text, so that they can't change an edition or a pick code.
import ./letters

const byte_order_mark = "\u{feff}"

// `text` is the bulletin without its notes' lines. For each of its lines, `typed_lines` has the
// number that an editor shows.
pub data Stripped { text: Text, typed_lines: List<Int> }

pub fn strip(typed: Str) -> Stripped {
  // A byte order mark belongs to the file, so it stays even if the first line goes.
  body = typed.trim_prefix(byte_order_mark)
  var text = Text(typed[..typed.size - body.size]), typed_lines = List<Int>()
  for index, line in body.split_inclusive('\n') {
    if is_note(line) { continue }

    text.add(line)
    typed_lines.push(index + 1)
  }

  Stripped { text, typed_lines }
}

fn is_note(line: Str) -> Bool {
  for c in line.chars {
    if not c.is_space() and not letters.is_invisible(c) { return c == '#' }
  }

  false
}

// Both line numbers count from 1.
pub fn Stripped.typed_line(self, line: Int) -> Int { @typed_lines[line - 1] }

test "a note's line goes with its ending, and the other lines keep their numbers" {
  expect strip("#\na\r\n# b\r\n\n## c\nd\n#e")
    == Stripped { text: "a\r\n\nd\n", typed_lines: [2, 4, 6] }
}

test "a note may be indented by anything that doesn't show" {
  indent = each("  ", "\t", "\u{a0}", "\u{3000}", "\u{200b}", "\u{feff}", " \u{ad} ", "\u{c}")
  expect strip("a\n{indent}# b\nc").text == "a\nc"
}

test "only LF ends a note, or lets one begin" {
  other = each(" ", "\r", "\u{b}", "\u{c}", "\u{85}", "\u{2028}", "\u{2029}")
  expect strip("# a{other}b\nc{other}# d").text == "c{other}# d"
}

expect strip("\u{feff}# a\nb") == Stripped { text: "\u{feff}b", typed_lines: [2] }

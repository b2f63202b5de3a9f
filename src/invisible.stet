// Refuses characters that a reader can't see. Some are refused anywhere, before the file is parsed,
// and four more in a quoted name.
part of syntax

// These characters could make part of a comment look like a line of its own, or hide its `#`.
fn refuse_hidden_text(text: Str) {
  var at: Size = 0
  for char in text.char_list() {
    is_lone_cr = char == '\r' and text.get(at + 1) != '\n'
    if is_lone_cr or char is '\u{B}' | '\u{C}' | '\u{85}' | '\u{2028}' | '\u{2029}' {
      fail scan.new(text).error_at(at, "a line has to end with LF or CR LF")
    }

    if char.is_unsafe_to_print() and char is not '\t' | '\n' | '\r' {
      fail invisible_mistake(text, at, char)
    }

    at += char.utf8_size()
  }
}

// These characters could make two different names look the same. The name starts at `offset`.
fn refuse_invisible_in_name(input: Scanner, name: Str, offset: Size) {
  for (at, char) in unicode.char_indices(name) {
    if char is '\u{AD}' | '\u{200B}' | '\u{2060}' | '\u{FEFF}' {
      fail invisible_mistake(input.text, offset + at, char)
    }
  }
}

fn invisible_mistake(text: Str, at: Size, char: Char) -> scan.ParseError {
  scan.new(text).error_at(at, "remove the invisible character U+{Int(char).hex(4).upper_ascii()}")
}

// What the tests of several modules share.
import scan

pub const dash_advice =
  "write `..` for a range, or put the second number in parentheses to subtract it"

// The place and message with which `reader` refuses a statement's text, or else "accepted".
pub fn refusal<T>(reader: fn(Str) -> T fails scan.ParseError, text: Str) -> Text {
  _ = reader(text) catch e { return "{e.line}:{e.column}: {e.message}" }
  "accepted"
}

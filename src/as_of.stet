// The `as_of` in a query, with which a read reproduces the figures that it gave before.
import error
import server/http
import ./state { State }

// It's read as text, so that one that's too large for an Int is 404 and not 400.
type Integer = Text where is_integer(it), "must be an integer"

fn is_integer(text: Str) -> Bool {
  digits = text.strip_prefix("-") else text.trim_prefix("+")
  not digits.is_empty() and digits.bytes.all(byte => byte.is_digit())
}

// An empty value is refused, or a script that had lost its number would get the newest figures.
pub data AsOf { as_of: Integer? }
pub AsOf is http.Query { null_is_none = false }

// The number of the last release that the read may use, or 0 for none.
pub fn AsOf.last_release(self, state: State) -> Int {
  text = @as_of else return state.newest_release()
  if text.to_int() is some(number) and 0 <= number <= state.newest_release() { return number }
  fail error.not_found()
}

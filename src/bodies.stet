// How large a request's body may be, and how a large one is read.
import error
import server/http { Body, Later, Request, SignedIn }
import ./access
import ./state { database }

pub const max_usual_bytes = 64 << 10
pub const max_series_bytes = 1 << 20
const max_large_bytes = 32 << 20

// The largest list and table have about 250,000 together.
const max_values = 500_000

// For the routes that take or show a whole list or table. The memory allows for an older list whose
// answers have grown to three times their size in matching.
pub const large = http.Options { max_body: max_large_bytes, cpu: 10s, memory: 1 << 30 }

// The library's own refusal doesn't say what the limit is.
pub fn too_many_bytes() -> error.Error {
  error.new(
    413,
    "a body may have {max_large_bytes >> 20} MiB for a baseline, a proposal, a freeze or a release, {max_series_bytes >> 20} MiB for a series, and otherwise {max_usual_bytes >> 10} KiB",
    code: "too_large",
  )
}

// Reads a large body, which only a statistician may send. The role is checked first, so that nobody
// else can have one parsed. That also refuses a repeat, which skips the check in its write.
pub fn read_from_statistician<T: http.Input>(
  caller: SignedIn<Text>,
  request: Request,
  raw: Later<Body>,
  parsed: Later<T>,
) -> T {
  _ = access.statistician(database.state(), caller.id)

  // A value of a few bytes takes many times that once it's parsed, and a type's own limits are only
  // checked after that. So the values are counted before it.
  bytes = raw.read().bytes
  if request.compute(() => count_values(bytes)) > max_values {
    fail error.new(413, "a body may have {max_values} JSON values", code: "too_large")
  }

  parsed.read()
}

// Counts the values at every depth, including lists and objects, but not their fields' names. Each
// but the outermost comes after a comma, or is the first in its list or object.
fn count_values(json: [u8]) -> Int {
  var count = 1, has_just_opened = false, is_in_text = false, is_escaped = false
  for byte in json {
    if is_escaped {
      is_escaped = false
    } else if is_in_text {
      is_escaped = byte == '\\'
      is_in_text = byte != '"'
    } else if not byte.is_space() {
      if byte == ',' or (has_just_opened and byte is not ']' | '}') { count += 1 }
      has_just_opened = byte is '[' | '{'
      is_in_text = byte == '"'
    }
  }

  count
}

import json

test "commas, brackets and quotes inside a text aren't values" {
  expect count_values(`{"a,[":["\",{","\\",[ ],{}],"b":null}`) == 7
}

type Mark = comma | bracket | brace | quote | backslash | space
type Shape = number | text(List<Mark>) | list(List<Shape>) | object(List<Shape>)

// Returns the shape's JSON, and how many values it has.
fn Shape.write(self) -> (Text, Int) {
  match self {
    :number => ("-1.5", 1)
    :text(marks) =>
      (json.quote(marks.map(mark => [",", "[", "\{", `"`, `\`, " "][Int(mark)]).join("")), 1)
    :list(items) => {
      written = items.map(item => item.write())
      ("[" + written.map(item => copy item.0).join(",") + "]", 1 + written.sum(item => item.1))
    }
    :object(items) => {
      var object = json.object(), count = 1
      for at, item in items {
        (text, inner) = item.write()
        object = object.raw("[{at},", text)
        count += inner
      }

      (object.finish(), count)
    }
  }
}

test "any JSON's values are counted, however it's spaced" (shape: Shape) {
  (text, count) = shape.write()
  expect count_values(text) == count and count_values(json.pretty(text)) == count
}

import json
import ./plans { Plan }
import ../reclaim { read_books }

// Where a JSON value's amounts and percentages are, in order. No other number is written with a
// point, so this finds a field that's added later too.
fn decimal_paths(node: json.Node) -> List<Text> {
  match node.value() {
    :number(written) if written.has('.') => [node.error("").path]
    :list(items) => items.list().flat_map(decimal_paths)
    :object(members) => members.list().flat_map(member => decimal_paths(member.value))
    else => []
  }
}

table Spelling | before: Str | zero: Str | after: Str {
  bare         | ""          | "0"       | ""
  quoted       | `"`         | "0"       | `"`
  escaped      | `"`         | `\u0030`  | `"`
  exponent     | ""          | "0"       | "e0"
  long_power   | ""          | "0"       | "E+000"
}

// Writes the text's decimal at `which` in another way, with more zeros after its two places.
fn respelled(text: Str, which: Int, spelling: Spelling, zeros: Size) -> Text {
  point = text.split('.').list()[..which + 1].sum(part => part.size + 1) - 1
  start = 1 + (text[..point].find_last(':') else panic("it's a field's value"))
  end = point + 3
  number = "{text[start..end]}{spelling.zero.repeat(zeros)}"
  "{text[..start]}{spelling.before}{number}{spelling.after}{text[end..]}"
}

type Zeros = Int where 1 <= it <= 20

test "any amount or percentage is read with two places, and refused by name with more" (
  plan: Plan,
  drawn: u16,
  spelling: Spelling,
  zeros: Zeros,
) {
  books = plan.books()
  text = json.encode(books)
  paths = decimal_paths(json.parse(text).root())
  which = drawn % paths.size
  expect read_books(respelled(text, which, spelling, 0)) == books

  too_long = respelled(text, which, spelling, zeros)
  expect read_books(too_long) fails json.Error { path, .. } and path == paths[which]
}

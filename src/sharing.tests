import ./form { Form }
import ./listing { Naming }
import ./plan { NamedForm }
import ./routine { Assignment, Routine }

fn x() -> Form { Form.word("x", 8) }

fn call(name: Str, operands: [Form]) -> Form { Form.opaque(name, operands, 8) }

// `x` is the only input, and the caller has assigned these forms to these names.
fn written(form: Form, named: [(Text, Form)], naming: Naming = :distinct) -> Text {
  assignments = named.map(((name, value)) => Assignment { name, value: value.expr })
  var listing = Listing(Routine { assignments, result: x().expr }, Map.of_pairs([("x", 8)]), naming)
  plan = Plan.of_shared([form], named.map(((name, value)) => NamedForm { name, form: value }))
  texts = share(plan, edit listing)
  "{Routine { assignments: listing.assignments, result: texts[0] }}".replace("\n", "; ")
}

test "only what's read twice is assigned" {
  inner = call("g", [call("f", [x()])])
  expect written(inner, [("u", inner)]) == "g(f(x))"
  expect written(call("h", [inner, inner]), []) == "t_1 = g(f(x)); h(t_1, t_1)"
}

test "words, constants and slices with no name are written where they're read" {
  (ones, low) = (Form.zeros(100).inverted(), call("f", [x()]).sliced(0, 4))
  expect written(call("h", [x(), x(), ones, ones]), [("u", x()), ("v", ones)])
    == "h(x, x, ~100'h0, ~100'h0)"
  expect written(call("h", [low, low]), []) == "t_1 = f(x); h(t_1[3:0], t_1[3:0])"
  expect written(call("h", [low, low]), [("u", low)]) == "u = f(x)[3:0]; h(u, u)"
}

test "in a map, a value keeps its first name, unless that's an input's or was assigned twice" {
  (f, g) = (call("f", [x()]), call("g", [x()]))
  expect written(call("h", [f, f]), [("u", f), ("v", f)]) == "u = f(x); h(u, u)"
  expect written(call("h", [f, f]), [("x", f), ("v", f)]) == "x_1 = f(x); h(x_1, x_1)"
  expect written(call("h", [f, f, g, g]), [("u", f), ("u", g), ("u_1", x())])
    == "u_2 = f(x); u_3 = g(x); h(u_2, u_2, u_3, u_3)"
}

test "a name is reused once its earlier value has been read for the last time" {
  f = call("f", [x()])
  g = call("g", [f, f])
  named: List<(Text, Form)> = [("x", f), ("x", g)]
  expect written(call("h", [g, g]), named, :reused) == "x = f(x); x = g(x, x); h(x, x)"
  expect written(call("h", [g, g, f]), named, :reused)
    == "x_1 = f(x); x = g(x_1, x_1); h(x, x, x_1)"
}

test "an input that first comes after an assignment still holds its name" {
  g = call("g", [])
  expect written(call("h", [g, g, x()]), [("x", g)], :reused) == "x_1 = g(); h(x_1, x_1, x)"
}

import ./samples { sample_file }

// Follows a file from the folder a. Each rule is written with semicolons between its lines.
fn route_of(name: Str, rule_lines: [Str]) -> Route {
  var text = "watch a\nwatch b\nwatch c\n"
  for at, lines in rule_lines { text.add("rule {at}\n{lines.replace(";", "\n")}\n") }
  book = rules_file.parse(text, rules_file.Origin { folder: ".", home: none })
  follow(book, sample_file(name, "a"), place => place)
}

fn Route.stops(self) -> List<Text> { @steps.map(step => step.to.text()) }

test "a file stays if no rule matches, one keeps it, or it's where its rule wants it" {
  expect route_of("x", ["name y; move b"]) == Route { steps: [], end: :no_rule }
  expect route_of("x", ["name x; keep", "move b"]) == Route { steps: [], end: :kept(0) }
  expect route_of("x", ["move a", "move b"]) == Route { steps: [], end: :in_place(0) }
}

test "a file is judged again in each watched folder" {
  route = route_of("x y z", ["in a; move b", "name * *; rename \{1}_\{2}", "move out"])
  expect route.stops() == ["b/x y z", "b/x_y z", "b/x_y_z", "out/x_y_z"]
  expect route.end is :out_of_sight and route.destination()?.text() == "out/x_y_z"
}

test "a file that would go back and forth has no destination" {
  route = route_of("x", ["in a; move b", "in b; move a"])
  expect route.stops() == ["b/x", "a/x"]
  expect route.end is :back_and_forth and route.destination() is none
}

test "a file goes back and forth if it's led into a circle, swaps names, or comes back renamed" {
  expect route_of("x", ["in b; move c", "move b"]).end is :back_and_forth
  expect route_of("x", ["name x; rename y", "name y; rename x"]).end is :back_and_forth
  expect route_of("x", ["in a; name x; move b", "in b; move a; rename y"]).end is :back_and_forth
}

test "a name that keeps growing is endless, and so is a counter" {
  expect route_of("x", ["rename old-\{name}"]).end is :endless
  counter = ["name *0c*; rename \{1}1\{2}", "name *1c*; rename \{1}c0\{2}", "name *; rename \{1}c"]
  route = route_of("0".repeat(60), counter)
  expect route.end is :endless and route.steps.size == max_steps and route.destination() is none
}

test "a file whose new name is left alone goes no further" {
  expect route_of("x", ["rename .\{name}"]).stops() == ["a/.x"]
  expect route_of("x", ["rename \{name}.part"]).stops() == ["a/x.part"]
}

test "a name that can't be made stops the whole move" {
  route = route_of("x..", ["in a; move b", "name x*; move out/\{1}"])
  expect route.end == :bad_name(1, "..") and route.destination() is none
}

test "an exception is tested by the name that the file has at each step" {
  expect route_of("x", ["except old-*; rename old-\{name}"]).stops() == ["a/old-x"]
  expect route_of("x", ["except x; move out", "rename y"]).stops() == ["a/y", "out/y"]
  expect route_of("x", ["name x; rename y", "except y; move out"]).stops() == ["a/y"]
}

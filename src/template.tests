fn filled(source: Str, name: Str, captures: [Text] = []) -> Text {
  date = time.Date.of(2026, 3, 9) else panic("it's a date")
  Template.parse(source, captures.size).fill(Values { name, captures, date })
}

test "each field is filled in" {
  expect filled(`{year}-{month}-{day} {name}`, "a.pdf") == "2026-03-09 a.pdf"
  expect filled(`{2} from {1}`, "a", ["Acme", "Bill"]) == "Bill from Acme"
  expect filled(`{ext}_{stem}`, "a.b.tar.gz") == "tar.gz_a.b"
}

test "the dot before an extension is left out with it" {
  expect filled(`{stem}-old.{ext}`, "a.pdf") == "a-old.pdf"
  expect filled(`{stem}-old.{ext}`, "README") == "README-old"
}

test "a piece of a name can't climb out of its folder, or vanish" {
  expect filled(`{1}`, "a...pdf", [".."]) fails BadName { text: ".." }
  expect filled(`{ext}`, "README") fails BadName { text: "" }
  expect filled(`x{name}`, "a".repeat(255)) fails BadName { .. }
}

test "a mistake in a template is refused" {
  source = each(`{name`, `{}`, `{nmae}`, `{0}`, `{3}`, `{99999999999999999999}`)
  expect Template.parse(source, 2) fails InvalidTemplate { .. }
}

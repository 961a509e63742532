// Templates such as `{year}-{1}.{ext}`, which build one name from pieces of a file's name and date.
import time
import ./names { Name }

pub type Template { parts: List<Part> }

type Part =
  | text(Text)
  | capture(Size)
  | name
  | stem
  | extension
  | dot_and_extension
  | year
  | month
  | day

// What a template is filled with. `captures` has the text of each wildcard in the name's pattern.
pub data Values { name: Str, captures: [Text], date: time.Date }

pub data InvalidTemplate { reason: Text }

// The text that a template gave, which can't be used as a name.
pub data BadName { text: Text }

// Reads a template, which may refer to the wildcards from 1 to `wildcard_count`.
pub fn Template.parse(source: Str, wildcard_count: Int) -> Template {
  var parts = List<Part>(), rest = source
  while rest.cut('{') is (before, some(opened)) {
    (field, some(after)) = opened.cut('}') else fail InvalidTemplate { reason: "a \{ isn't closed" }
    if field == "ext" and before.strip_suffix(".") is some(undotted) {
      parts.append([:text(undotted), :dot_and_extension])
    } else {
      parts.append([:text(before), parse_field(field, wildcard_count)])
    }

    rest = after
  }

  parts.push(:text(rest))
  Template { parts }
}

fn parse_field(field: Str, wildcard_count: Int) -> Part {
  if field.parse_digits(10) is some(number) {
    if 1 <= number <= wildcard_count { return :capture(Size(number - 1)) }
    fail InvalidTemplate { reason: "\{{field}} needs a wildcard {field} in each `name` pattern" }
  }

  match field {
    "name" => :name
    "stem" => :stem
    "ext" => :extension
    "year" => :year
    "month" => :month
    "day" => :day
    else => fail InvalidTemplate {
      reason: "\{{field}} isn't one of name, stem, ext, year, month, day or a wildcard's number",
    }
  }
}

pub fn Template.fill(self, values: Values) -> Name {
  (stem, extension) = names.split_extension(values.name)
  var text = ""
  for part in @parts {
    match part {
      :text(fixed) => text.add(fixed)
      :capture(index) => text.add(values.captures[index])
      :name => text.add(values.name)
      :stem => text.add(stem)
      :extension => text.add(extension.trim_prefix("."))
      :dot_and_extension => text.add(extension)
      :year => text.add(values.date.year.zero_pad(4))
      :month => text.add(values.date.month.zero_pad(2))
      :day => text.add(values.date.day.zero_pad(2))
    }
  }

  if not names.is_name(text) or names.is_too_long(text) { fail BadName { text } }
  text
}

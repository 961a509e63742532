import ./pattern { Spelling }

fn patterns(sources: [Str]) -> List<Pattern> { sources.map(source => Pattern.of(source)) }

fn names_for(source: Str, rivals: [Str], needed: [Str] = []) -> List<Text> {
  var made = 0
  generic_names(Pattern.of(source), patterns(needed), patterns(rivals), edit made)
}

test "wildcards are filled with a letter that no pattern mentions" {
  expect names_for("a?.txt", ["*y*"]) == ["az.txt"]
}

test "a star is tried at each length that a rival could tell apart" {
  expect names_for("a*", ["b*"]) == ["a"]
  expect names_for("a*", ["a??"]) == ["a", "ax", "axx", "axxx"]
}

test "many stars and many rivals still give few names" {
  rivals = List.filled_by(100, n => "*{n}*-????????*")
  expect names_for("*-*-*-*-*-*-*.pdf", rivals.map(rival => rival[..])).size < 100
}

test "wildcards take the letters that the needed patterns ask for" {
  expect names_for("*.pdf", [], needed: ["*Bill*"]) == ["bill.pdf"]
  expect names_for("???", [], needed: ["x*", "*y"]) == ["xzy"]
  expect names_for("*.pdf", [], needed: ["*.txt"]).is_empty()
}

test "a long needed pattern gives few names, even if it's a rival too" {
  hashed = "*-{"?".repeat(64)}.*"
  expect 1 <= names_for("*.pdf", [hashed], needed: [hashed]).size < 100
}

test "needed patterns with stars side by side give few names" {
  needed = ["a", "b", "c", "d"].map(letter => "{"*".repeat(20)}{letter}{"*".repeat(20)}")
  expect 1 <= names_for("*", [], needed.map(source => source[..])).size < 100
}

test "if any name fits two short patterns and misses a third, one that's made up does" {
  sources: List<Str> = [
    "*", "a*", "*a", "*b*", "?", "??*", "a?", "*ab*", "b*a", "*?b", "*a*a*",
    "**b", "ab",
  ]
  var all_names: List<Text> = [""]
  for at in 0..364 {
    all_names.append(["a", "b", "c"].map(letter => all_names[at] + letter))
  }

  spellings = all_names.map(name => Spelling.of(name))
  for own in patterns(sources) {
    for needed in patterns(sources) {
      fitting = spellings.filter(name => own.matches(name) and needed.matches(name))
      for rival in patterns(sources) {
        made_up = names_for(own.source, [rival.source], [needed.source]).map(n => Spelling.of(n))
        expect made_up.all(name => own.matches(name) and needed.matches(name))
        expect made_up.any(name => not rival.matches(name))
          == fitting.any(name => not rival.matches(name))
      }
    }
  }
}

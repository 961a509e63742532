fn names_for(source: Str, rivals: [Str]) -> List<Text> {
  generic_names(Pattern.of(source), rivals.map(rival => Pattern.of(rival)))
}

test "wildcards are filled with a letter that no pattern mentions" {
  expect names_for("a?.txt", ["*y*"]) == ["az.txt"]
}

test "a star is tried at each length that a rival could tell apart" {
  expect names_for("a*", ["b*"]) == ["a"]
  expect names_for("a*", ["a??"]) == ["a", "ax", "axx", "axxx"]
}

test "many stars and many rivals still give few names" {
  rivals = List.filled_by(100, n => "*{n}*-????????*")
  expect names_for("*-*-*-*-*-*-*.pdf", rivals.map(rival => rival[..])).size < 100
}

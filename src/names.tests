test "a number goes before the extension" {
  expect numbered("a.pdf", 1) == "a.pdf"
  expect numbered("a.pdf", 2) == "a (2).pdf"
  expect numbered("v1.2.TAR.gz", 10) == "v1.2 (10).TAR.gz"
  expect numbered("README", 3) == "README (3)"
  expect numbered(".profile", 2) == ".profile (2)"
  expect numbered("etc.", 2) == "etc. (2)"
}

test "the longest name is shortened to make room for its number" {
  expect numbered("é".repeat(125) + "x.pdf", 2) == "é".repeat(123) + " (2).pdf"
  expect numbered("a." + "x".repeat(253), 2) == "a." + "x".repeat(249) + " (2)"
}

test "a name's limit counts the bytes on the disk" {
  expect not is_too_long(system.decode_file_name(List.filled(255, u8(0xff))))
  expect is_too_long("é".repeat(128))
}

test "two numbers never give the same name" (name: Name, first: u16, gap: u8) {
  number = Int(first) + 1
  expect numbered(name, number) != numbered(name, number + gap + 1)
  expect not is_too_long(numbered(name, number + 1))
}

test "a numbered name is recognized" (name: Name, number: u16) {
  expect is_numbered(numbered(name, Int(number) + 2), name) and not is_numbered(name, name)
  expect not is_numbered(each("b (2).pdf", "a (02).pdf", "a (1).pdf", "a (2).txt"), "a.pdf")
}

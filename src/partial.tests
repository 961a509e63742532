test "each ending marks a download as unfinished, and as the companion of its file" {
  name = "a.zip" + each(endings)
  expect is_unfinished(name) and is_unfinished(name.upper_ascii())
  expect companions(["a.zip", name, "b.zip"]) == Map.of_pairs([("a.zip", name)])
}

test "a companion may have a tag in the middle of its name" {
  found = companions(["src.Xk3_9fQz.tar.gz.part", "talk.f137.mp4.part"])
  expect found.has("src.tar.gz") and found.has("talk.mp4")
  expect not found.has("src.zip") and not found.has("talk.f137") and not found.has("f137.mp4")
}

test "an ending only counts at the end" {
  name = each("part", "a.part.txt", "a.party", "counterpart")
  expect not is_unfinished(name) and companions([name]).is_empty()
}

test joined {
  ".", "a"   => "a"
  "/", "a"   => "/a"
  "/in", "a" => "/in/a"
}

test split_last {
  "a"      => (".", "a")
  "/a"     => ("/", "a")
  "b/../a" => ("b/..", "a")
  "b/"     => ("b", "")
}

test path_from {
  "conf/", "./a//b/" => "conf/a/b"
  "conf", "../a"     => "conf/../a"
  "conf", "/a"       => "/a"
  ".", ""            => "."
}

test path_below {
  "conf", "conf/a" => some("a")
  "conf", "conf"   => some(".")
  "conf", "confer" => none
}

test "a folder has one path from the current folder, wherever it starts and however it's split" {
  (start, path) = (each(".", "/", "conf", "../a"), each(".", "D", "../D/E", "/", "/D"))
  base = Base.of(start, path)
  expect base.text() == path_from(start, path)

  folder = Folder { base, below: ["x", "y"] }
  expect folder.text() == path_from(start, "{path}/x/y")
  expect folder.as_base().text() == folder.text()
}

test joined {
  ".", "a"   => "a"
  "/", "a"   => "/a"
  "/in", "a" => "/in/a"
}

test split_last {
  "a"      => (".", "a")
  "/a"     => ("/", "a")
  "b/../a" => ("b/..", "a")
  "b/"     => ("b", "")
}

test path_from {
  "conf/", "./a//b/" => "conf/a/b"
  "conf", "../a"     => "conf/../a"
  "conf", "/a"       => "/a"
  ".", ""            => "."
}

test path_below {
  "conf", "conf/a" => some("a")
  "conf", "conf"   => some(".")
  "conf", "confer" => none
}

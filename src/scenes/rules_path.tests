// Ways to reach the rules file: from another folder, by a link, or by a full path.
import server/scenarios { CommandResult, read_file, remove_file, run_command, write_file }
import ../main { a_is_held, not_a_record, with_linked_rules, with_rules }
import ../paths
import ./machine { all_files, copies_of, lines, make_link, real_path }

test "paths start at the rules file's folder, which may be watched too" with scenarios {
  rules = "watch .\nrule text\nname *.txt\nmove O"
  with_rules(rules, [("a.txt", ""), ("conf/b.txt", ""), ("conf/rules", rules.bytes)], () => {
    expect run_command("run conf/rules").stdout
      == lines([`conf/b.txt -> conf/O/b.txt (rule "text")`])
    expect run_command("run rules").stdout == lines([`a.txt -> O/a.txt (rule "text")`])
  })
}

// Runs a command on the file called rules, from the home folder.
fn run_at_home(command: Str) -> CommandResult { run_command("HOME=/here {command} rules") }

test "a relative path and one from ~ name the same watched folder" with scenarios {
  (watched, tested) = each(("~/Downloads", "Downloads"), ("Downloads", "~/Downloads"))
  with_rules(
    "watch {watched}\nrule papers\nin {tested}\nmove Papers",
    [("Downloads/a", "a")],
    () => {
      expect run_at_home("check") == CommandResult { stdout: "1 rule, and no problems found\n" }
      expect run_at_home("run").exit_code == 0 and copies_of("a") == ["Papers/a"]
    },
  )
}

test "check sees a file go back and forth between a relative path and one from ~" with scenarios {
  rules = "watch ~/Downloads\nwatch ~/Desktop\nrule there\nin ~/Downloads\nmove Desktop\n"
    + "rule back\nmove Downloads"
  with_rules(rules, () => {
    expect run_at_home("check") == CommandResult {
      exit_code: 1,
      stdout: lines([
        `rules:3: a file such as /here/Downloads/x would stay: rules "there" and "back" would move `
          + "it back and forth: /here/Downloads/x -> /here/Desktop/x -> /here/Downloads/x",
      ]),
    }
  })
}

// Ways to write a folder that's beside the rules, in /here/home. alias is a link to that.
table Start | prefix: Str {
  relative  | ""
  home      | "~/"
  full      | "/here/home/"
  aliased   | "/here/alias/"
}

const typed_folders: List<Text> = [
  "/here/alias/",
  "/here/home/",
  "../here/home/",
  "home/a/../",
  "alias/",
  "home/",
]

fn without_folders(result: CommandResult) -> (Int, Text) {
  var printed = result.stdout + result.stderr
  for folder in ["../here/home/"] + typed_folders.map(folder => folder[..]) {
    printed = printed.replace(folder, "")
  }

  (result.exit_code, printed)
}

test "how the rules file's path is typed changes only how paths are printed" (
  starts: [Start; 6],
  is_watched_again: Bool,
  is_home_aliased: Bool,
) with scenarios {
  [a, b, again, tested, there, back] = starts.map(start => start.prefix) else panic("there are six")
  rules = "watch {a}a\nwatch {b}b\n{if is_watched_again { "watch {again}a\n" } else { "" }}"
    + "rule there\nin {tested}a\nname *.b\nmove {there}\{ext}\nrule back\nmove {back}a"
  home = if is_home_aliased { "/here/alias" } else { "/here/home" }
  with_rules("", [("home/rules", rules), ("home/a/x.b", ""), ("home/b/y", "")], () => {
    make_link("home", "alias")
    for command in ["check", "explain"] {
      results = typed_folders.map(folder => {
        without_folders(run_command("HOME={home} {command} {folder}rules"))
      })

      expect results.all(result => result == results[0])

      // With just one way to write it in full, the rules are as good as if they had none.
      is_plain = starts.all(start => start is :relative | :home)
      if is_plain {
        expect results[0].0 == 1 and results[0].1.contains("would move it back and forth")
      }
    }
  })
}

test "a link to the rules file shares its history and its holds" with scenarios {
  with_linked_rules(() => {
    moved = `/here/home/D/a -> /here/home/O/a (rule "all")`
    expect run_command("run dotfiles/rules").stdout == lines([moved])
    expect run_command("history link").stdout == "1 {moved}\n"
    expect run_command("undo {each("link", "dotfiles/rules")}").stdout
      == "/here/home/O/a -> /here/home/D/a (undo 1)\n"
    expect run_command("run link").stdout == "/here/home/{a_is_held}"
  })
}

// Ways to reach conf/deep/rules, and the real folder in which its relative paths then start.
table Way     | typed: Str         | start: Str {
  direct      | "conf/deep/rules"  | "conf/deep"
  beside      | "conf/deep/same"   | "conf/deep"
  above       | "link"             | "."
  below       | "conf/deep/sub/up" | "conf/deep/sub"
  chained     | "/here/side/chain" | "side"
  full        | "side/full"        | "side"
  by_a_folder | "shortcut/up"      | "conf/deep/sub"
}

fn make_ways() {
  for way in Way.all { write_file(paths.path_from(way.start, "D/.keep"), "") }
  make_link("rules", "conf/deep/same")
  make_link("conf/deep/rules", "link")
  make_link("../rules", "conf/deep/sub/up")
  make_link("../shortcut/up", "side/chain")
  make_link("/here/conf/deep/rules", "side/full")
  make_link("conf/deep/sub", "shortcut")
}

test "by whichever paths the rules are reached, undo finds the file, and it stays held"
    with scenarios {
  (first, second) = (each(Way.all), each(Way.all))
  rules = "watch D\nsettle 0s\nrule all\nmove O/\{name}"
  with_rules("", [("conf/deep/rules", rules)], () => {
    make_ways()
    (from, to) = (paths.path_from(first.start, "D"), paths.path_from(first.start, "O/a"))
    write_file("{from}/a", "a")
    printed = run_command("run {first.typed}").stdout
    expect copies_of("a") == ["{to}/a"]
      and run_command("history {first.typed}").stdout == "1 {printed}"
    if each(false, true) { remove_file("conf/deep/rules") }
    listed = run_command("history {second.typed}").stdout
    [_, source, _, target, ..] = listed.split(' ').list() else panic("no move is listed")
    expect real_path(source.trim_suffix("/a")) == real_path(from)
    expect real_path(target) == real_path("{to}/a")

    expect run_command("undo {second.typed}").exit_code == 0 and copies_of("a") == ["{from}/a"]
    write_file("conf/deep/rules", rules.replace("watch D", "watch {each("D", "/here/{from}")}"))
    for way in Way.all {
      expect not run_command("run {way.typed}").stdout.contains(" -> ")
    }

    expect run_command("release {second.typed}").stdout.ends_with("D/a is released\n")
    expect run_command("run {first.typed}").stdout.count(" -> ") == 1
    expect all_files().filter(((path, _)) => path.ends_with(".moves")).map(((path, _)) => path)
      == ["conf/deep/.rules.moves"]
  })
}

test "a link that has a record keeps using it, even an empty one, but no other link does"
    with scenarios {
  with_linked_rules(() => {
    write_file(".link.moves", "")
    make_link("link", "outer")
    expect run_command("run link").exit_code == 0 and read_file("dotfiles/.rules.moves") is none
    expect run_command("history link").stdout.starts_with("1 ")
    for other in ["dotfiles/rules", "outer"] {
      expect run_command("history {other}") == CommandResult {}
    }
  })
}

test "whichever record a link would use, it has to be filer's" with scenarios {
  with_linked_rules(() => {
    record = each(".link.moves", "dotfiles/.rules.moves")
    write_file(record, "my own notes on chess\n")
    expect run_command("run link")
      == CommandResult { exit_code: 2, stderr: not_a_record.replace(".rules.moves", record) }
  })
}

test "a link that leads to no rules and no record stops the program" with scenarios {
  with_linked_rules(() => {
    target: Path = each("dotfiles/gone", "gone/rules", "other")
    make_link(target, "other")
    expect run_command("{each("history", "undo", "release", "run")} other").exit_code == 2
  })
}

test "each command prints a folder above or beside the rules as their path is typed"
    with scenarios {
  rules = """
    watch D
    watch E
    settle 0s
    rule pictures
      begins-hex 47 49 46 ?? | 89 50
      move ../Pictures
    rule images
      name *.iso
      keep
    rule onward
      in D
      move E
    rule by kind
      name *.*
      move O/\{ext}
      rename \{stem}-x.\{ext}
    """
  files: List<(Str, [u8])> = [
    ("conf/rules", rules),
    ("conf/D/cat", "GIF89a"),
    ("conf/D/linux.iso", "boot"),
    ("conf/D/notes", "text"),
    ("conf/D/src.tar.gz", "newer"),
    ("conf/E/.own", "own"),
    ("conf/O/tar.gz/src-x.tar.gz", "older"),
  ]

  with_rules("", files, () => {
    both_rules = `(rule "onward", then rule "by kind")`
    expect run_command("run conf/rules") == CommandResult {
      stdout: lines([
        `conf/D/cat -> conf/../Pictures/cat (rule "pictures")`,
        `conf/D/notes -> conf/E/notes (rule "onward")`,
        "conf/D/src.tar.gz -> conf/O/tar.gz/src-x (2).tar.gz {both_rules}",
      ]),
    }

    expect run_command("history conf/D/../rules") == CommandResult {
      stdout: lines([
        `1 conf/D/../D/cat -> conf/D/../../Pictures/cat (rule "pictures")`,
        `2 conf/D/../D/notes -> conf/D/../E/notes (rule "onward")`,
        "3 conf/D/../D/src.tar.gz -> conf/D/../O/tar.gz/src-x (2).tar.gz {both_rules}",
      ]),
    }

    write_file("Pictures/cat.aria2", "state")
    expect run_command("undo ./conf/rules 1 3") == CommandResult {
      exit_code: 1,
      stdout: lines([
        "conf/O/tar.gz/src-x (2).tar.gz -> conf/D/src.tar.gz (undo 3)",
        "conf/../Pictures/cat stays: cat.aria2 is still downloading",
      ]),
    }

    expect run_command("explain conf/rules --why") == CommandResult {
      stdout: lines([
        `conf/D/linux.iso stays: rule "images" keeps it`,
        "  not rule \"pictures\": it fails `begins`",
        "conf/D/src.tar.gz stays: move 3 was undone",
        "conf/E/.own stays: it's hidden",
        "conf/E/notes stays: no rule matches",
        "  not rule \"pictures\": it fails `begins`",
        "  not rule \"images\": it fails `name`",
        "  not rule \"onward\": it fails `in`",
        "  not rule \"by kind\": it fails `name`",
      ]),
    }
  })
}

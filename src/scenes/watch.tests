// What `watch` does as time passes.
import server/scenarios { read_file, remove_file, start_command, wait, write_file }
import ../main { file_everything, with_rules }
import ./machine { all_files, lines }

test "watch files a download once it's finished and has settled" with scenarios {
  with_rules(file_everything, [("D/a.zip", ""), ("D/a.zip.part", "ha")], () => {
    filer = start_command("watch rules")
    wait(10m)
    expect all_files() == [("D/a.zip", ""), ("D/a.zip.part", "ha")]

    remove_file("D/a.zip.part")
    for size in 1..=10 {
      write_file("D/a.zip", "z".repeat(size))
      wait(4s)
      expect read_file("O/a.zip") is none
    }

    wait(3s)
    expect all_files() == [("O/a.zip", "z".repeat(10))]
    filer.signal(:term)
    expect filer.wait_for_exit(1s) == 143
    expect filer.stdout() == lines([`D/a.zip -> O/a.zip (rule "all")`])
  })
}

test "watch waits for a download that's written into a file of fixed size" with scenarios {
  with_rules(file_everything, [("D/a", "0")], () => {
    _ = start_command("watch rules")
    for digit in 1..=9 {
      wait(4s)
      expect read_file("O/a") is none
      write_file("D/a", "{digit}")
    }

    wait(7s)
    expect all_files() == [("O/a", "9")]
  })
}

test "watch files a file that grows old enough, with nothing else happening" with scenarios {
  with_rules("watch D\nrule old\nage >= 1h\nmove O", [("D/a", "")], () => {
    _ = start_command("watch rules")
    wait(59m)
    expect all_files() == [("D/a", "")]
    wait(3m)
    expect all_files() == [("O/a", "")]
  })
}

test "watch reports a file that would go back and forth just once" with scenarios {
  rules = "watch a\nwatch b\nrule there\nin a\nmove b\nrule back\nname x\nmove a"
  with_rules(rules, [("a/x", ""), ("b/y", "")], () => {
    filer = start_command("watch rules")
    wait(20m)
    expect filer.stdout() == lines([
      `a/x stays: rules "there" and "back" would move it back and forth: a/x -> b/x -> a/x`,
    ])
    expect all_files() == [("a/x", ""), ("b/y", "")]
  })
}

test "watch reports a failed move once, and tries it again later" with scenarios {
  with_rules(file_everything, [("D/a", "a"), ("O", "in the way")], () => {
    filer = start_command("watch rules")
    wait(20m)
    expect filer.stdout().lines().size == 1 and filer.stdout().starts_with("D/a failed: ")
    remove_file("O")
    wait(6m)
    expect all_files() == [("O/a", "a")]
  })
}

test "watch waits five minutes before it tries a failed move again" with scenarios {
  with_rules(file_everything, [("D/a", "a"), ("O", "in the way")], () => {
    _ = start_command("watch rules")
    wait(10s)
    remove_file("O")
    wait(4m + 50s)
    expect all_files() == [("D/a", "a")]
    wait(10s)
    expect all_files() == [("O/a", "a")]
  })
}

test "watch takes up a folder that appears later" with scenarios {
  with_rules(file_everything, () => {
    filer = start_command("watch rules")
    wait(5m)
    write_file("D/a", "a")
    wait(70s)
    write_file("D/b", "b")
    wait(7s)
    expect filer.stdout() == lines([
      `D failed: "D": no such file or folder`,
      `D/a -> O/a (rule "all")`,
      `D/b -> O/b (rule "all")`,
    ])
  })
}

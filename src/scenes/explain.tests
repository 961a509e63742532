// What `explain` says of each file.
import server/scenarios { CommandResult, run_command }
import ../main { downloads, household, with_downloads, with_rules }
import ./machine { all_files, lines }

test "explain says which rule wins each file, and changes nothing" with scenarios {
  with_downloads(() => {
    expect run_command("explain rules") == CommandResult {
      stdout: lines([
        `D/.hidden stays: it's hidden`,
        `D/album stays: it isn't a regular file`,
        `D/bill-gas-7.pdf -> docs/gas/2027-03 7.pdf (rule "bills")`,
        `D/bill-gas-8.pdf stays: bill-gas-8.pdf.part is still downloading`,
        `D/bill-gas-8.pdf.part stays: it's an unfinished download`,
        `D/cat -> /here/home/Pictures/cat (2) (rule "pictures")`,
        `D/linux.iso stays: rule "installers" keeps it`,
        `D/new\x0aline stays: no rule matches`,
      ]),
    }

    expect all_files() == downloads.sorted()
  })
}

test "explain --why names the test that each earlier rule failed" with scenarios {
  with_rules(household, [("D/linux.iso", "boot")], () => {
    expect run_command("explain rules --why").stdout == lines([
      `D/linux.iso stays: rule "installers" keeps it`,
      "  not rule \"bills\": it fails `name`",
      "  not rule \"pictures\": it fails `begins`",
    ])
  })
}

test "explain warns of beaten rules, and goes on past a missing folder" with scenarios {
  with_rules("watch gone\nwatch D\nrule a\nmove D\nrule b\nkeep", [("D/x", "")], () => {
    expect run_command("explain rules") == CommandResult {
      exit_code: 1,
      stdout: lines([
        `gone failed: "gone": no such file or folder`,
        `D/x stays: it's already where rule "a" puts it`,
      ]),
      stderr: lines([`rules:5: rule "b" never wins: it's always beaten by rule "a"`]),
    }
  })
}

// How the text report and the messages show an odd code.
import server/scenarios { CommandResult }
import ./harness { refused, run }
import ./listings { one_pack }

test "an undeclared case is to be opened, and its label can't forge a line" with scenarios {
  expect run("", one_pack, ["pack,S11,C1", "sealed,X\u{2028}Y\u{1b}[2J,"]).stdout == """
    Packs: 1 confirmed, 0 inferred, 0 missing, 0 unexpected

    Cases to open next (1)
      X\\u\{2028}Y\\u\{1b}[2J  not declared

    Undeclared labels (1)
      X\\u\{2028}Y\\u\{1b}[2J

    Confirmed packs (1)
      S11  declared in C1

    """
}

test "a misread serial number isn't printed as the declared one" with scenarios {
  report = run("", one_pack, ["sealed,C1,", "pack,S11\u{200e},"]).stdout
  expect report.contains("\nInferred packs (1)\n  S11  declared in C1\n")
  expect report.contains("\nUnexpected packs (1)\n  S11\\u\{200e}\n")
}

test "a message shows the invisible character that it's about" with scenarios {
  expect run("", one_pack, ["pack\u{200b},S11,"])
    == refused(`s.csv: line 2: the scan must be sealed, opened or pack, not "pack\u{200b}"`)
  expect run("", `{"cases": [{"label": "A\u200b", "packs": ["1\u00a02", "1\u00a02"]}]}`, [])
    == refused(`m.json: 1\u{a0}2 is declared a second time, in case A\u{200b}`)
}

test "a blank Braille pattern is spelled out, in the report and in a message" with scenarios {
  stdout = """
    Packs: 0 confirmed, 1 inferred, 0 missing, 1 unexpected

    Surprises (1)
      S11\\u\{2800}  not declared  found loose

    Trusted cases (1)
      C1  no pallet  0 missing  seen sealed

    Unexpected packs (1)
      S11\\u\{2800}

    Inferred packs (1)
      S11  declared in C1

    """
  expect run("", one_pack, ["sealed,C1,", "pack,S11\u{2800},"])
    == CommandResult { exit_code: 1, stdout }
  expect run("", one_pack, ["pack\u{2800},S11,"])
    == refused(`s.csv: line 2: the scan must be sealed, opened or pack, not "pack\u{2800}"`)
}

test "a long code that was scanned by mistake doesn't widen the other rows" with scenarios {
  report = run("", one_pack, ["pack,S99,", "pack,{"Q".repeat(2900)},"]).stdout
  expect report.lines().first_where(line => line.contains("S99"))?.size == 32
}

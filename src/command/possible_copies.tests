// Serial numbers that were scanned in more than one place.
import server/scenarios { CommandResult }
import ./harness { run, run_with_files, scan_file }
import ./listings { six_packs }

test "one serial number in two places holds the delivery, even from two files" with scenarios {
  stdout = """
    Packs: 2 confirmed, 4 inferred, 0 missing, 0 unexpected

    Possible copies (1)
      S51  found loose, in C5

    Surprises (1)
      S51  declared in C5  found loose

    Trusted cases (2)
      C1  on P1  0 missing  on a sealed pallet
      C2  on P1  0 missing  on a sealed pallet

    Confirmed packs (2)
      S51  declared in C5
      S52  declared in C5

    Inferred packs (4)
      S11  declared in C1
      S12  declared in C1
      S21  declared in C2
      S22  declared in C2

    """
  expect run_with_files("m.json a.csv b.csv", [
    ("m.json", six_packs),
    ("a.csv", scan_file(["sealed,P1,", "pack,S51,C5", "pack,S52,C5"])),
    ("b.csv", scan_file(["pack,S51,"])),
  ]) == CommandResult { exit_code: 1, stdout }
}

test "a possible copy has each of its places, in JSON and in the text" with scenarios {
  rows = [
    "pack,S99,C5",
    "pack,S51,C5",
    "pack,S51,C1",
    "pack,S99,C1",
    "pack,S51,",
    "pack,S52,C5",
    "pack,S52,C5",
    "sealed,C2,",
  ]

  stdout = [
    `{"cases_to_open":[],"cases_to_find":[],"undeclared_labels":[],`,
    `"possible_copies":[{"serial":"S51","loose":true,"found_in":["C1","C5"]},`,
    `{"serial":"S99","loose":false,"found_in":["C1","C5"]}],`,
    `"surprises":[{"serial":"S51","declared_in":"C5"},`,
    `{"serial":"S51","declared_in":"C5","found_in":"C1"},{"serial":"S99","found_in":"C1"},`,
    `{"serial":"S99","found_in":"C5"}],`,
    `"cases":{"C1":{"pallet":"P1","standing":"opened","missing_packs":2},`,
    `"C2":{"pallet":"P1","standing":"sealed","missing_packs":0},`,
    `"C5":{"standing":"opened","missing_packs":0}},"confirmed":["S51","S52"],`,
    `"inferred":["S21","S22"],"missing":["S11","S12"],"unexpected":["S99"]}`,
    "\n",
  ].join("")
  expect run("--json", six_packs, rows) == CommandResult { exit_code: 1, stdout }
  expect run("", six_packs, rows).stdout.contains(
    "\nPossible copies (2)\n  S51  found loose, in C1, in C5\n  S99  found in C1, in C5\n\n"
  )
}

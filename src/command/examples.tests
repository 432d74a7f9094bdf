// The files in example/, which README.md shows.
import server/scenarios { CommandResult }
import ./harness { run_with_files }

const example = embed "../../example/"

fn run_example(arguments: Str) -> CommandResult { run_with_files(arguments, example) }

test "the example's report" with scenarios {
  stdout = """
    Packs: 3 confirmed, 3 inferred, 4 missing, 1 unexpected

    Cases to open next (1)
      C3  on P2  2 missing  a pack was found outside it

    Cases to find and scan (1)
      C4  on P2  1 missing  its pallet is no longer trusted

    Surprises (2)
      S31  declared in C3  found in C1
      S99  not declared    found loose

    Trusted cases (2)
      C2  on P1      0 missing  on a sealed pallet
      C5  no pallet  0 missing  seen sealed

    Unexpected packs (1)
      S99

    Missing packs (4)
      S13  declared in C1  (case: opened)
      S32  declared in C3  (case: a pack was found outside it)
      S33  declared in C3  (case: a pack was found outside it)
      S41  declared in C4  (case: its pallet is no longer trusted)

    Confirmed packs (3)
      S11  declared in C1
      S12  declared in C1
      S31  declared in C3

    Inferred packs (3)
      S21  declared in C2
      S22  declared in C2
      S51  declared in C5

    """
  expect run_example("manifest.json scans.csv") == CommandResult { exit_code: 1, stdout }
}

test "the example's report as JSON" with scenarios {
  stdout = [
    `{"cases_to_open":["C3"],"cases_to_find":["C4"],"undeclared_labels":[],"possible_copies":[],`,
    `"surprises":[{"serial":"S31","declared_in":"C3","found_in":"C1"},{"serial":"S99"}],`,
    `"cases":{"C1":{"pallet":"P1","standing":"opened","missing_packs":1},`,
    `"C2":{"pallet":"P1","standing":"on_sealed_pallet","missing_packs":0},`,
    `"C3":{"pallet":"P2","standing":"lost_a_pack","missing_packs":2},`,
    `"C4":{"pallet":"P2","standing":"on_doubtful_pallet","missing_packs":1},`,
    `"C5":{"standing":"sealed","missing_packs":0}},`,
    `"confirmed":["S11","S12","S31"],"inferred":["S21","S22","S51"],`,
    `"missing":["S13","S32","S33","S41"],"unexpected":["S99"]}`,
    "\n",
  ].join("")
  expect run_example("--json manifest.json scans.csv") == CommandResult { exit_code: 1, stdout }
}

test "the follow-up adds to the scans, in any order and however often it's named" with scenarios {
  result = run_example("manifest.json scans.csv follow-up.csv")
  expect result.stdout.starts_with("Packs: 6 confirmed, 4 inferred, 0 missing, 1 unexpected\n")
  expect run_example("manifest.json follow-up.csv scans.csv follow-up.csv") == result
}

test "the barcode example's report" with scenarios {
  stdout = """
    Packs: 2 confirmed, 1 inferred, 0 missing, 0 unexpected

    Mismatches (1)
      (01)05012345678900(21)A1  lot L7, L8  expires 2027-07-31

    Short-dated packs (1)
      (01)04006381333931(21)B1  declared in (00)050123450000000022  expires 2027-05-31

    Totals by product and lot (3)
      04006381333931  lot M2  0 confirmed  1 inferred  0 missing  0 unexpected
      05012345678900  lot L7  1 confirmed  0 inferred  0 missing  0 unexpected
      05012345678900  lot L8  1 confirmed  0 inferred  0 missing  0 unexpected

    Trusted cases (1)
      (00)050123450000000022  no pallet  0 missing  seen sealed

    Confirmed packs (2)
      (01)05012345678900(21)A1  declared in (00)050123450000000015
      (01)05012345678900(21)A2  declared in (00)050123450000000015

    Inferred packs (1)
      (01)04006381333931(21)B1  declared in (00)050123450000000022

    """
  expect run_example("--gs1 --good-until 2027-06-30 --totals gs1-manifest.json gs1-scans.csv")
    == CommandResult { exit_code: 1, stdout }
}

// Which cases are trusted, which are to be opened or found, and when a delivery is settled.
import server/scenarios { CommandResult }
import ./harness { run }
import ./listings { six_packs }

test "only a settled delivery exits with 0" with scenarios {
  listing = `{"pallets": [{"label": "P1", "cases": [{"label": "C1", "packs": ["S11"]}]}],`
    + `"cases": [{"label": "C5", "packs": ["S51"]}]}`
  labels: List<Str> = ["sealed,P1,", "sealed,C5,"]
  expect run("", listing, labels).exit_code == 0

  doubt = each("pack,S99,", "opened,C5,", "pack,S51,", "opened,C9,")
  expect run("", listing, labels + [doubt]).exit_code == 1
}

test "a case that was never seen exits with 1, although no pack is missing" with scenarios {
  listing = `{"cases": [{"label": "A", "packs": []}, {"label": "B", "packs": ["1"]}]}`
  expect run(each("", "--json"), listing, ["sealed,B,"]).exit_code == 1
}

test "repeated scans and other surprises don't hold a delivery" with scenarios {
  rows = [
    "pack,S11,C2",
    "pack,S11,C2",
    "pack,S12,C1",
    "pack,S21,C1",
    "pack,S22,C2",
    "pack,S51,",
    "pack,S51,",
    "pack,S52,C5",
  ]

  stdout = [
    `{"cases_to_open":[],"cases_to_find":[],"undeclared_labels":[],"possible_copies":[],`,
    `"surprises":[{"serial":"S11","declared_in":"C1","found_in":"C2"},`,
    `{"serial":"S21","declared_in":"C2","found_in":"C1"},{"serial":"S51","declared_in":"C5"}],`,
    `"cases":{"C1":{"pallet":"P1","standing":"opened","missing_packs":0},`,
    `"C2":{"pallet":"P1","standing":"opened","missing_packs":0},`,
    `"C5":{"standing":"opened","missing_packs":0}},`,
    `"confirmed":["S11","S12","S21","S22","S51","S52"],"inferred":[],"missing":[],`,
    `"unexpected":[]}`,
    "\n",
  ].join("")
  expect run("--json", six_packs, rows) == CommandResult { exit_code: 0, stdout }
}

const three_pallets = `{"pallets": [{"label": "P1", "cases": [`
  + `{"label": "C1", "packs": ["S11"]}, {"label": "C2", "packs": ["S21"]}]},`
  + `{"label": "P2", "cases": [{"label": "C3", "packs": ["S31"]}]},`
  + `{"label": "P3", "cases": [{"label": "C4", "packs": ["S41"]},`
  + `{"label": "C5", "packs": ["S51"]}]}]}`

test "a case on the wrong pallet costs both pallets their trust, and one on its own costs none"
    with scenarios {
  rows = ["sealed,P1,", "sealed,P2,", "sealed,P3,", "sealed,C1,P2", "sealed,C4,P3"]
  stdout = """
    Packs: 0 confirmed, 3 inferred, 2 missing, 0 unexpected

    Cases to find and scan (2)
      C2  on P1  1 missing  its pallet is no longer trusted
      C3  on P2  1 missing  its pallet is no longer trusted

    Trusted cases (3)
      C1  on P1  0 missing  seen sealed
      C4  on P3  0 missing  seen sealed
      C5  on P3  0 missing  on a sealed pallet

    Missing packs (2)
      S21  declared in C2  (case: its pallet is no longer trusted)
      S31  declared in C3  (case: its pallet is no longer trusted)

    Inferred packs (3)
      S11  declared in C1
      S41  declared in C4
      S51  declared in C5

    """
  expect run("", three_pallets, rows) == CommandResult { exit_code: 1, stdout }
}

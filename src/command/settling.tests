// Which cases are trusted, which are to be opened or found, and when a delivery is settled.
import server/scenarios { CommandResult }
import ./harness { run }
import ./listings { six_packs }

test "only a settled delivery exits with 0" with scenarios {
  listing = `{"pallets": [{"label": "P1", "cases": [{"label": "C1", "packs": ["S11"]}]}],`
    + `"cases": [{"label": "C5", "packs": ["S51"]}]}`
  labels: List<Str> = ["sealed,P1,", "sealed,C5,"]
  expect run("", listing, labels).exit_code == 0

  doubt = each("pack,S99,", "opened,C5,", "pack,S51,", "opened,C9,")
  expect run("", listing, labels + [doubt]).exit_code == 1
}

test "a case that was never seen exits with 1, although no pack is missing" with scenarios {
  listing = `{"cases": [{"label": "A", "packs": []}, {"label": "B", "packs": ["1"]}]}`
  expect run(each("", "--json"), listing, ["sealed,B,"]).exit_code == 1
}

test "repeated scans and other surprises don't hold a delivery" with scenarios {
  rows = [
    "pack,S11,C2",
    "pack,S11,C2",
    "pack,S12,C1",
    "pack,S21,C1",
    "pack,S22,C2",
    "pack,S51,",
    "pack,S51,",
    "pack,S52,C5",
  ]

  stdout = [
    `{"cases_to_open":[],"cases_to_find":[],"undeclared_labels":[],"possible_copies":[],`,
    `"surprises":[{"serial":"S11","declared_in":"C1","found_in":"C2"},`,
    `{"serial":"S21","declared_in":"C2","found_in":"C1"},{"serial":"S51","declared_in":"C5"}],`,
    `"cases":{"C1":{"pallet":"P1","standing":"opened","missing_packs":0},`,
    `"C2":{"pallet":"P1","standing":"opened","missing_packs":0},`,
    `"C5":{"standing":"opened","missing_packs":0}},`,
    `"confirmed":["S11","S12","S21","S22","S51","S52"],"inferred":[],"missing":[],`,
    `"unexpected":[]}`,
    "\n",
  ].join("")
  expect run("--json", six_packs, rows) == CommandResult { exit_code: 0, stdout }
}

const three_pallets = `{"pallets": [{"label": "P1", "cases": [`
  + `{"label": "C1", "packs": ["S11"]}, {"label": "C2", "packs": ["S21"]}]},`
  + `{"label": "P2", "cases": [{"label": "C3", "packs": ["S31"]}]},`
  + `{"label": "P3", "cases": [{"label": "C4", "packs": ["S41"]},`
  + `{"label": "C5", "packs": ["S51"]}]}]}`

test "a case on the wrong pallet costs both pallets their trust, and one on its own costs none"
    with scenarios {
  rows = ["sealed,P1,", "sealed,P2,", "sealed,P3,", "sealed,C1,P2", "sealed,C4,P3"]
  stdout = """
    Packs: 0 confirmed, 3 inferred, 2 missing, 0 unexpected

    Cases to find and scan (2)
      C2  on P1  1 missing  its pallet is no longer trusted
      C3  on P2  1 missing  its pallet is no longer trusted

    Trusted cases (3)
      C1  on P1  0 missing  seen sealed
      C4  on P3  0 missing  seen sealed
      C5  on P3  0 missing  on a sealed pallet

    Missing packs (2)
      S21  declared in C2  (case: its pallet is no longer trusted)
      S31  declared in C3  (case: its pallet is no longer trusted)

    Inferred packs (3)
      S11  declared in C1
      S41  declared in C4
      S51  declared in C5

    """
  expect run("", three_pallets, rows) == CommandResult { exit_code: 1, stdout }
}

test "an undeclared pallet, or a case from no pallet, disturbs a pallet too" with scenarios {
  listing = `{"pallets": [{"label": "P1", "cases": [`
    + `{"label": "C1", "packs": ["S11"]}, {"label": "C2", "packs": ["S21"]}]},`
    + `{"label": "P2", "cases": [{"label": "C3", "packs": ["S31"]}]},`
    + `{"label": "P3", "cases": [{"label": "C4", "packs": ["S41", "S42"]},`
    + `{"label": "C6", "packs": ["S61"]}]}], "cases": [{"label": "C5", "packs": ["S51"]}]}`
  rows = ["sealed,P1,", "sealed,P2,", "sealed,P3,", "opened,C1,P9", "pack,S11,C1", "sealed,C5,P2"]
  stdout = [
    `{"cases_to_open":[],"cases_to_find":["C2","C3"],"undeclared_labels":["P9"],`,
    `"possible_copies":[],"surprises":[],`,
    `"cases":{"C1":{"pallet":"P1","standing":"opened","missing_packs":0},`,
    `"C2":{"pallet":"P1","standing":"on_doubtful_pallet","missing_packs":1},`,
    `"C3":{"pallet":"P2","standing":"on_doubtful_pallet","missing_packs":1},`,
    `"C4":{"pallet":"P3","standing":"on_sealed_pallet","missing_packs":0},`,
    `"C6":{"pallet":"P3","standing":"on_sealed_pallet","missing_packs":0},`,
    `"C5":{"standing":"sealed","missing_packs":0}},"confirmed":["S11"],`,
    `"inferred":["S41","S42","S61","S51"],"missing":["S21","S31"],"unexpected":[]}`,
    "\n",
  ].join("")
  expect run("--json", listing, rows) == CommandResult { exit_code: 1, stdout }
}

test "the cases to open go by missing packs, then the supplier's order, with undeclared ones last"
    with scenarios {
  listing = `{"cases": [{"label": "C3", "packs": ["S31", "S32"]},`
    + `{"label": "C1", "packs": ["S11", "S12"]}, {"label": "C2", "packs": ["S21", "S22", "S23"]}]}`
  rows = ["sealed,X2,", "opened,X1,", "sealed,X10,", "pack,S11,", "pack,S21,X1", "pack,S31,"]
  stdout = """
    Packs: 3 confirmed, 0 inferred, 4 missing, 0 unexpected

    Cases to open next (5)
      C2   no pallet     2 missing  a pack was found outside it
      C3   no pallet     1 missing  a pack was found outside it
      C1   no pallet     1 missing  a pack was found outside it
      X10  not declared
      X2   not declared

    Undeclared labels (3)
      X1
      X10
      X2

    Surprises (3)
      S11  declared in C1  found loose
      S21  declared in C2  found in X1
      S31  declared in C3  found loose

    Missing packs (4)
      S32  declared in C3  (case: a pack was found outside it)
      S12  declared in C1  (case: a pack was found outside it)
      S22  declared in C2  (case: a pack was found outside it)
      S23  declared in C2  (case: a pack was found outside it)

    Confirmed packs (3)
      S31  declared in C3
      S11  declared in C1
      S21  declared in C2

    """
  expect run("", listing, rows) == CommandResult { exit_code: 1, stdout }
}

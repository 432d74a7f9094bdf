import ./manifests
import ./sample { opened, pack, sealed }

fn report_for(scans: [Scan]) -> Report { build(sample.manifest(), scans) }

const all_sealed: List<Scan> = [sealed("P"), sealed("Q"), sealed("D")]

test "a delivery whose outer labels were all scanned is settled" {
  report = report_for(all_sealed)
  expect report.is_settled()
  expect report.inferred == ["a1", "a2", "b1", "b2", "b3", "c1", "c2", "d1"]
}

test "the cases to open are those that lost a pack, most missing first, and then undeclared ones" {
  strays: List<Scan> = [pack("d1", none), pack("c1", none), pack("b1", none), pack("a1", none)]
  report = report_for([sealed("Z"), sealed("Y")] + strays)
  expect report.cases_to_open == ["B", "A", "C", "D", "Y", "Z"]
  expect report.cases_to_find == []
}

test "the cases to find have the most missing first, and ties keep the supplier's order" {
  expect report_for([]).cases_to_find == ["B", "A", "C", "D"]
}

test "what wasn't declared is listed by its code, whatever order it was scanned in" {
  labels: List<Scan> = [sealed("Z"), opened("Y"), sealed("W"), opened("X")]
  scans = labels + [pack("x2", none), pack("x10", none), pack("x3", none)]
  report = report_for(each(scans, scans.reversed()))
  expect report.undeclared_labels == ["W", "X", "Y", "Z"] and report.cases_to_open == ["W", "Z"]
  expect report.unexpected == ["x10", "x2", "x3"]
}

test "a sealed case whose packs all turned up elsewhere still has to be opened" {
  report = report_for(all_sealed + [pack("d1", none)])
  expect report.missing == [] and report.cases_to_open == ["D"]
  expect not report.is_settled()
}

test "a case in doubt has to be found, even if no pack of it is missing" {
  manifest =
    manifests.parse(`{"cases": [{"label": "empty", "packs": []}, {"label": "A", "packs": ["a"]}]}`)
  report = build(manifest, [sealed("A")])
  expect report.missing == [] and report.cases_to_find == ["empty"]
  expect not report.is_settled()
  expect build(manifest, [sealed("A"), each(sealed("empty"), opened("empty"))]).is_settled()
}

test "following the lists settles a stray pack" {
  scans = all_sealed + [pack("a1", none)]
  before = report_for(scans)
  expect before.cases_to_open == ["A"] and before.cases_to_find == ["B"]

  after = report_for(scans + [pack("a2", "A"), sealed("B")])
  expect after.is_settled()
  expect after.surprises == [Surprise { serial: "a1", declared_in: "A", found_in: none }]
}

test "a mistyped label is reported, although there's nothing to open" {
  report = report_for(all_sealed + [sealed("AA"), opened("AA")])
  expect report.undeclared_labels == ["AA"] and report.cases_to_open == []
  expect not report.is_settled()
}

test "each surprising place is listed once" {
  report =
    report_for([pack("x", "A"), pack("b1", "A"), pack("x", none), pack("x", "A"), pack("a1", "A")])
  expect report.unexpected == ["x"]
  expect report.surprises == [
    Surprise { serial: "b1", declared_in: "B", found_in: "A" },
    Surprise { serial: "x", declared_in: none, found_in: none },
    Surprise { serial: "x", declared_in: none, found_in: "A" },
  ]
}

test "a possible copy is listed once, with each of its places, declared or not" {
  scans: List<Scan> = [
    pack("x", "P"),
    pack("d1", "D"),
    pack("x", "A"),
    pack("d1", none),
    pack("d1", "B"),
    pack("d1", "D"),
    pack("b1", none),
    pack("b1", none),
  ]
  expect report_for(each(scans, scans.reversed())).possible_copies == [
    PossibleCopy { serial: "d1", loose: true, found_in: ["B", "D"] },
    PossibleCopy { serial: "x", loose: false, found_in: ["A", "P"] },
  ]
}

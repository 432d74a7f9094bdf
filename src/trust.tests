import ./sample { pack }

fn packs_with(status: Status, scans: [Scan]) -> Text {
  reconcile(sample.manifest(), scans).packs.filter((_, its) => its == status).keys().join(" ")
}

fn standings(scans: [Scan]) -> List<Standing> { reconcile(sample.manifest(), scans).cases.values() }

test "with no scans, everything is missing" {
  expect packs_with(:missing, []) == "a1 a2 b1 b2 b3 c1 c2 d1"
  expect standings([]) == [:not_seen, :not_seen, :not_seen, :not_seen]
}

test "a sealed label stands for what's inside it" {
  scans: List<Scan> = [:sealed("P"), :sealed("D"), :sealed("A"), :sealed("P")]
  expect packs_with(:inferred, scans) == "a1 a2 b1 b2 b3 d1"
  expect standings(scans) == [:sealed, :on_sealed_pallet, :not_seen, :sealed]
}

test "an opened case counts only what was scanned, and doesn't spoil its pallet" {
  scans: List<Scan> = [:sealed("P"), :sealed("A"), pack("a1", "A"), pack("a1", "A")]
  expect packs_with(:confirmed, scans) == "a1"
  expect packs_with(:inferred, scans) == "b1 b2 b3"
  expect packs_with(:missing, scans) == "a2 c1 c2 d1"
}

test "an opened pallet stands for nothing" {
  scans: List<Scan> = [:sealed("P"), each(Scan.opened("P"), pack("x", "P")), :sealed("B")]
  expect standings(scans) == [:on_doubtful_pallet, :sealed, :not_seen, :not_seen]
}

test "a pack outside its sealed case withdraws the rest of that case, and no other sealed case" {
  stray = each(pack("b1", none), pack("b1", "D"), pack("b1", "Z"))
  scans: List<Scan> = [:sealed("A"), :sealed("B"), :sealed("Q"), stray, :sealed("B")]
  expect packs_with(:confirmed, scans) == "b1"
  expect packs_with(:inferred, scans) == "a1 a2 c1 c2"
  expect packs_with(:missing, scans) == "b2 b3 d1"
}

test "a stray pack withdraws its pallet's trust, and opening its case doesn't bring that back" {
  scans: List<Scan> = [:sealed("P"), :sealed("Q"), pack("a1", none)]
  expect standings(scans) == [:lost_a_pack, :on_doubtful_pallet, :on_sealed_pallet, :not_seen]
  expect standings(scans + [pack("a1", "A"), pack("a2", "A"), :sealed("P")])
    == [:opened, :on_doubtful_pallet, :on_sealed_pallet, :not_seen]
}

test "an undeclared pack is unexpected once, and costs no other case its trust" {
  scans: List<Scan> = [:sealed("P"), pack("x", none), pack("x", "A"), pack("A1", none)]
  expect packs_with(:unexpected, scans) == "x A1"
  expect packs_with(:inferred, scans) == "b1 b2 b3"
}

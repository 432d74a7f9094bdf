import ./sample { opened, pack, sealed }

fn packs_with(status: Status, scans: [Scan]) -> Text {
  reconcile(sample.manifest(), scans).packs.filter((_, its) => its == status).keys().join(" ")
}

fn standings(scans: [Scan]) -> List<Standing> { reconcile(sample.manifest(), scans).cases.values() }

test "with no scans, everything is missing" {
  expect packs_with(:missing, []) == "a1 a2 b1 b2 b3 c1 c2 d1"
  expect standings([]) == [:not_seen, :not_seen, :not_seen, :not_seen]
}

test "a sealed label stands for what's inside it" {
  scans: List<Scan> = [sealed("P"), sealed("D"), sealed("A"), sealed("P")]
  expect packs_with(:inferred, scans) == "a1 a2 b1 b2 b3 d1"
  expect standings(scans) == [:sealed, :on_sealed_pallet, :not_seen, :sealed]
}

test "an opened case counts only what was scanned, and doesn't spoil its pallet" {
  scans: List<Scan> = [sealed("P"), sealed("A"), pack("a1", "A"), pack("a1", "A")]
  expect packs_with(:confirmed, scans) == "a1"
  expect packs_with(:inferred, scans) == "b1 b2 b3"
  expect packs_with(:missing, scans) == "a2 c1 c2 d1"
}

test "an opened pallet stands for nothing" {
  scans: List<Scan> = [sealed("P"), each(opened("P"), pack("x", "P")), sealed("B")]
  expect standings(scans) == [:on_doubtful_pallet, :sealed, :not_seen, :not_seen]
}

test "a pack outside its sealed case withdraws the rest of that case, and no other sealed case" {
  stray = each(pack("b1", none), pack("b1", "D"), pack("b1", "Z"))
  scans: List<Scan> = [sealed("A"), sealed("B"), sealed("Q"), stray, sealed("B")]
  expect packs_with(:confirmed, scans) == "b1"
  expect packs_with(:inferred, scans) == "a1 a2 c1 c2"
  expect packs_with(:missing, scans) == "b2 b3 d1"
}

test "a stray pack withdraws its pallet's trust, and opening its case doesn't bring that back" {
  scans: List<Scan> = [sealed("P"), sealed("Q"), pack("a1", none)]
  expect standings(scans) == [:lost_a_pack, :on_doubtful_pallet, :on_sealed_pallet, :not_seen]
  expect standings(scans + [pack("a1", "A"), pack("a2", "A"), sealed("P")])
    == [:opened, :on_doubtful_pallet, :on_sealed_pallet, :not_seen]
}

test "an undeclared pack is unexpected once, and costs no other case its trust" {
  scans: List<Scan> = [sealed("P"), pack("x", none), pack("x", "A"), pack("A1", none)]
  expect packs_with(:unexpected, scans) == "x A1"
  expect packs_with(:inferred, scans) == "b1 b2 b3"
}

test "a case on its own pallet changes no standing, and doesn't vouch for that pallet" {
  expect standings([sealed("A", "P")]) == [:sealed, :not_seen, :not_seen, :not_seen]
  expect standings([sealed("P"), opened("A", "P")])
    == [:opened, :on_sealed_pallet, :not_seen, :not_seen]
}

test "a case that's declared on no pallet, or not at all, opens the one that it's found on" {
  scans: List<Scan> = [sealed("P"), sealed("Q"), sealed("D"), sealed(each("D", "Z"), "Q")]
  expect standings(scans) == [:on_sealed_pallet, :on_sealed_pallet, :on_doubtful_pallet, :sealed]
}

test "a case that was found off its pallet stays a stray, even if it's also found on it" {
  scans: List<Scan> = [sealed("P"), sealed("A", "Z"), sealed("A", "P"), sealed("P")]
  expect standings(scans) == [:sealed, :on_doubtful_pallet, :not_seen, :not_seen]
  expect reconcile(sample.manifest(), scans).undeclared_opened == ["Z"]
}

// The claims on `check` leave room for just one answer, whatever the order of the scans.
part of batches

pub proof fn same_mismatches(
  one: [Mismatch],
  other: [Mismatch],
  manifest: Manifest,
  scans: [Scan],
  others: [Scan],
) {
  require every scan in scans { others.has(scan) }
  require every scan in others { scans.has(scan) }
  require are_the_mismatches(one, manifest, scans), are_the_mismatches(other, manifest, others)
  claim identical(one, other)

  rules.same_marks(manifest, scans, others)
  prove every a in one {
    every b in other {
      if a.serial == b.serial { identical(a, b) }
    }
  } by {
    if a.serial == b.serial {
      same_members_sorted(a.lots, b.lots, (x, y) => x < y)
      same_members_sorted(a.dates, b.dates, (x, y) => x < y)
    }
  }

  same_members_sorted(one, other, (a, b) => a.serial < b.serial)
}

pub proof fn same_short_dated(
  one: [ShortDated],
  other: [ShortDated],
  manifest: Manifest,
  scans: [Scan],
  others: [Scan],
  good_until: Date?,
) {
  require every scan in scans { others.has(scan) }
  require every scan in others { scans.has(scan) }
  require are_the_short_dated(one, manifest, scans, good_until)
  require are_the_short_dated(other, manifest, others, good_until)
  claim identical(one, other)

  rules.same_marks(manifest, scans, others)

  same_members_sorted(one, other, (a, b) => a.serial < b.serial)
}

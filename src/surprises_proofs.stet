// The claim on `find` leaves room for just one answer, whatever the order of the scans.
part of surprises

pub proof fn same_surprises(
  one: [Surprise],
  other: [Surprise],
  manifest: Manifest,
  scans: [Scan],
  others: [Scan],
) {
  require every scan in scans { others.has(scan) }
  require every scan in others { scans.has(scan) }
  require are_the_surprises(one, manifest, scans), are_the_surprises(other, manifest, others)
  claim identical(one, other)

  same_members_sorted(one, other, (a, b) => a.goes_before(b))
}

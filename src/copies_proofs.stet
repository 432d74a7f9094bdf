// Lemmas about the claim on `find`.
part of copies

// That claim leaves room for just one answer, whatever the order of the scans.
pub proof fn same_copies(
  one: [PossibleCopy],
  other: [PossibleCopy],
  scans: [Scan],
  others: [Scan],
) {
  require every scan in scans { others.has(scan) }
  require every scan in others { scans.has(scan) }
  require are_the_copies(one, scans), are_the_copies(other, others)
  claim identical(one, other)

  prove every a in one {
    every b in other {
      if a.serial == b.serial { identical(a, b) }
    }
  } by {
    if a.serial == b.serial { same_members_sorted(a.found_in, b.found_in, (x, y) => x < y) }
  }

  same_members_sorted(one, other, (a, b) => a.serial < b.serial)
}

proof fn each_copy_is_a_surprise(surprises: [Surprise], manifest: Manifest, scans: [Scan]) {
  require are_the_surprises(surprises, manifest, scans)
  claim show_each_copy(surprises, scans)

  prove every serial: Code {
    every found_in: Code? {
      declared_in = manifest.case_of.get(serial)
      if rules.was_found(scans, serial, found_in) and found_in != declared_in {
        surprises.has(Surprise { serial, declared_in, found_in })
      }
    }
  }
}

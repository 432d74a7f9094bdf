// Lemmas that show that the rules ignore the order of the scans, and their repeats.
part of rules

pub proof fn only_the_set_of_scans_counts(manifest: Manifest, scans: [Scan], others: [Scan]) {
  require every scan in scans { others.has(scan) }
  require every scan in others { scans.has(scan) }
  claim every code: Code { was_scanned(scans, code) == was_scanned(others, code) }
  claim every code: Code {
    was_seen_sealed(scans, code) == was_seen_sealed(others, code)
  }

  claim every code: Code {
    was_opened(manifest, scans, code) == was_opened(manifest, others, code)
  }

  claim every code: Code {
    has_lost_a_pack(manifest, scans, code) == has_lost_a_pack(manifest, others, code)
  }
}

pub proof fn same_marks(manifest: Manifest, scans: [Scan], others: [Scan]) {
  require every scan in scans { others.has(scan) }
  require every scan in others { scans.has(scan) }
  claim every serial: Code {
    every mark: Mark {
      has_mark(manifest, scans, serial, mark) == has_mark(manifest, others, serial, mark)
    }
  }
}

// The words that the claims use, each defined straight from the manifest and the list of scans.
// None of this runs, and it shares nothing with the code that it judges.
part rules_proofs

import time { Date }
import ./codes { Batch, Code, Label }
import ./manifests { Manifest }
import ./scans { Scan }

pub spec fn was_scanned(scans: [Scan], serial: Code) -> Bool {
  scans.any(scan => scan is :pack(pack, _) and pack.name == serial)
}

pub spec fn was_found(scans: [Scan], serial: Code, place: Code?) -> Bool {
  scans.any(
    scan => scan is :pack(pack, found_in) and pack.name == serial and found_in?.name == place
  )
}

pub spec fn was_seen_sealed(scans: [Scan], label: Code) -> Bool {
  scans.any(scan => scan is :container(scanned, :sealed, _) and scanned.name == label)
}

pub spec fn is_on(manifest: Manifest, label: Code, pallet: Code) -> Bool {
  manifest.cases.get(label) is some(case) and case.pallet == pallet
}

// The case was found on a pallet that isn't its own, and `label` is one of those two.
spec fn disturbs(manifest: Manifest, case: Code, found_in: Code?, label: Code) -> Bool {
  found_in is some(pallet)
    and not is_on(manifest, case, pallet)
    and (label == pallet or is_on(manifest, case, label))
}

// Nobody can find a pack in a container, or move a case between pallets, without opening them.
pub spec fn opens(manifest: Manifest, scan: Scan, label: Code) -> Bool {
  match scan {
    :container(scanned, seal, found_in) => (seal == :opened and scanned.name == label)
      or disturbs(manifest, scanned.name, found_in?.name, label)
    :pack(_, found_in) => found_in?.name == label
  }
}

pub spec fn was_opened(manifest: Manifest, scans: [Scan], label: Code) -> Bool {
  scans.any(scan => opens(manifest, scan, label))
}

// The scan found a pack outside its declared case, and `label` is that case or its pallet.
pub spec fn contradicts(manifest: Manifest, scan: Scan, label: Code) -> Bool {
  scan is :pack(pack, found_in)
    and manifest.case_of.get(pack.name) is some(home)
    and found_in?.name != home
    and (home == label or is_on(manifest, home, label))
}

pub spec fn has_lost_a_pack(manifest: Manifest, scans: [Scan], label: Code) -> Bool {
  scans.any(scan => contradicts(manifest, scan, label))
}

pub spec fn is_intact(manifest: Manifest, scans: [Scan], label: Code) -> Bool {
  not was_opened(manifest, scans, label) and not has_lost_a_pack(manifest, scans, label)
}

pub spec fn is_on_trusted_pallet(manifest: Manifest, scans: [Scan], label: Code) -> Bool {
  manifest.cases.get(label) is some(case)
    and case.pallet is some(pallet)
    and was_seen_sealed(scans, pallet)
    and is_intact(manifest, scans, pallet)
}

pub spec fn is_on_doubtful_pallet(manifest: Manifest, scans: [Scan], label: Code) -> Bool {
  manifest.cases.get(label) is some(case)
    and case.pallet is some(pallet)
    and not is_intact(manifest, scans, pallet)
}

pub spec fn is_trusted(manifest: Manifest, scans: [Scan], label: Code) -> Bool {
  is_intact(manifest, scans, label)
    and (was_seen_sealed(scans, label) or is_on_trusted_pallet(manifest, scans, label))
}

// Nothing speaks against the case, but nothing vouches for it either.
pub spec fn is_to_be_found(manifest: Manifest, scans: [Scan], label: Code) -> Bool {
  is_intact(manifest, scans, label) and not is_trusted(manifest, scans, label)
}

pub spec fn is_declared(manifest: Manifest, code: Code) -> Bool {
  manifest.case_of.has(code) or manifest.cases.has(code) or manifest.pallets.has(code)
}

pub spec fn is_undeclared_label(manifest: Manifest, scans: [Scan], label: Code) -> Bool {
  not is_declared(manifest, label)
    and (was_seen_sealed(scans, label) or was_opened(manifest, scans, label))
}

// Each label is a place, and loose is one too.
pub spec fn is_possible_copy(scans: [Scan], serial: Code) -> Bool {
  any here: Code? {
    any there: Code? {
      here != there and was_found(scans, serial, here) and was_found(scans, serial, there)
    }
  }
}

// The label of the pack's declared case or pallet was read with this lot and date, from the
// manifest or from either cell of a scan.
pub spec fn is_under_label(manifest: Manifest, scans: [Scan], serial: Code, label: Label) -> Bool {
  manifest.case_of.get(serial) is some(case)
    and (label.name == case or is_on(manifest, case, label.name))
    and (manifest.label_batches.get(label.name) == label.batch or scans.any(scan => match scan {
      :container(scanned, _, found_in) => scanned == label or found_in == label
      :pack(_, found_in) => found_in == label
    }))
}

// The scan has a label that passes the test, as its code or as its found_in.
spec fn has_label(scan: Scan, wanted: fn(Label) -> Bool) -> Bool {
  match scan {
    :container(label, _, found_in) => wanted(label) or (found_in is some(pallet) and wanted(pallet))
    :pack(_, found_in) => found_in is some(label) and wanted(label)
  }
}

// A lot or a date. The same rules say which lots and which dates a pack has.
pub spec type Mark = lot(Text) | date(Date)

pub spec fn shows(batch: Batch, mark: Mark) -> Bool {
  match mark {
    :lot(lot) => batch.lot == lot
    :date(date) => batch.expiry == date
  }
}

// The manifest or a scan has the label with this mark.
pub spec fn label_shows(manifest: Manifest, scans: [Scan], label: Code, mark: Mark) -> Bool {
  (manifest.label_batches.get(label) is some(batch) and shows(batch, mark))
    or scans.any(scan => has_label(scan, seen => seen.name == label and shows(seen.batch, mark)))
}

// A pack has a mark in any of three ways: on its own barcode in the manifest, on its own barcode in
// a scan, or on the label of its declared case or pallet.
pub spec fn has_mark(manifest: Manifest, scans: [Scan], serial: Code, mark: Mark) -> Bool {
  was_declared_with(manifest, serial, mark)
    or was_scanned_with(scans, serial, mark)
    or takes_from_label(manifest, scans, serial, mark)
}

pub spec fn was_declared_with(manifest: Manifest, serial: Code, mark: Mark) -> Bool {
  manifest.pack_batches.get(serial) is some(batch) and shows(batch, mark)
}

pub spec fn was_scanned_with(scans: [Scan], serial: Code, mark: Mark) -> Bool {
  scans.any(scan => scan is :pack(pack, _) and pack.name == serial and shows(pack.batch, mark))
}

pub spec fn takes_from_label(manifest: Manifest, scans: [Scan], serial: Code, mark: Mark) -> Bool {
  manifest.case_of.get(serial) is some(case)
    and (label_shows(manifest, scans, case, mark)
      or (manifest.cases.get(case)?.pallet is some(pallet)
        and label_shows(manifest, scans, pallet, mark)))
}

pub spec fn is_mismatch(manifest: Manifest, scans: [Scan], serial: Code) -> Bool {
  (any one: Text {
    any other: Text {
      one != other
        and has_mark(manifest, scans, serial, :lot(one))
        and has_mark(manifest, scans, serial, :lot(other))
    }
  })
    or any one: Date {
      any other: Date {
        one != other
          and has_mark(manifest, scans, serial, :date(one))
          and has_mark(manifest, scans, serial, :date(other))
      }
    }
}

// The pack was declared or scanned, and it has no date, or one before that day.
pub spec fn is_short_dated(
  manifest: Manifest,
  scans: [Scan],
  good_until: Date?,
  serial: Code,
) -> Bool {
  day = good_until else return false
  (manifest.case_of.has(serial) or was_scanned(scans, serial))
    and ((every date: Date { not has_mark(manifest, scans, serial, :date(date)) })
      or any date: Date {
        has_mark(manifest, scans, serial, :date(date)) and date < day
      })
}

// The pack is totalled under the least lot that was scanned on it, or else under the manifest's, or
// else under the least that it takes from a label.
pub spec fn goes_under(manifest: Manifest, scans: [Scan], serial: Code, lot: Text?) -> Bool {
  if any other: Text { was_scanned_with(scans, serial, :lot(other)) } {
    return lot is some(least)
      and was_scanned_with(scans, serial, :lot(least))
      and every other: Text {
        if was_scanned_with(scans, serial, :lot(other)) { least <= other }
      }
  }

  if manifest.pack_batches.get(serial)?.lot is some(declared) { return lot == declared }
  is_least_taken(manifest, scans, serial, lot)
}

// It's none if the pack takes no lot from a label.
pub spec fn is_least_taken(manifest: Manifest, scans: [Scan], serial: Code, lot: Text?) -> Bool {
  (if lot is some(least) { takes_from_label(manifest, scans, serial, :lot(least)) })
    and every other: Text {
      if takes_from_label(manifest, scans, serial, :lot(other)) {
        lot is some(least) and least <= other
      }
    }
}

// Every declared pack and case is accounted for, nothing else has turned up, no pack has turned up
// in two places, and no barcode's lot or date is in question.
pub spec fn is_settled(manifest: Manifest, scans: [Scan], good_until: Date?) -> Bool {
  (every serial, label in manifest.case_of {
    was_scanned(scans, serial) or is_trusted(manifest, scans, label)
  })
    and (every label, _ in manifest.cases {
      was_opened(manifest, scans, label) or is_trusted(manifest, scans, label)
    })
    and (every serial: Code {
      manifest.case_of.has(serial) or not was_scanned(scans, serial)
    })
    and (every label: Code { not is_undeclared_label(manifest, scans, label) })
    and (every serial: Code { not is_possible_copy(scans, serial) })
    and (manifest.notation == :plain or every serial: Code {
      not is_mismatch(manifest, scans, serial)
        and not is_short_dated(manifest, scans, good_until, serial)
    })
}

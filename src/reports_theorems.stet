// What the pharmacy can rely on in any report: the harms that a settled delivery rules out, and
// what makes no difference to it.
part of reports

// The harm: the pharmacy is told that it's done, and shelves a pack that nobody has seen, from a
// case that was opened, that had a pack in somebody's hand, or that nobody saw arrive.
pub proof fn settling_vouches_for_each_unseen_pack(
  manifest: Manifest,
  scans: [Scan],
  good_until: Date?,
  with_totals: Bool,
  unseen: Code,
  label: Code,
) {
  require can_ask(manifest, good_until, with_totals)
  require manifest.case_of.get(unseen) == label, not rules.was_scanned(scans, unseen)
  claim if build(manifest, scans, good_until, with_totals) returns report and report.is_settled() {
    (every scan in scans {
      if scan is :container(scanned, :opened, _) { scanned.name != label }
    })
      and (every scan in scans {
        if scan is :pack(pack, found_in) {
          found_in?.name != label and manifest.case_of.get(pack.name) != label
        }
      })
      and any scan in scans {
        scan is :container(seen, :sealed, _)
          and (seen.name == label or rules.is_on(manifest, label, seen.name))
      }
  }
}

// The harm: the pharmacy is told that it's done, while it holds a pack that no supplier declared.
pub proof fn an_undeclared_pack_never_settles(
  manifest: Manifest,
  scans: [Scan],
  good_until: Date?,
  with_totals: Bool,
  scan: Scan,
) {
  require can_ask(manifest, good_until, with_totals)
  require scans.has(scan), scan is :pack(pack, _) and not manifest.case_of.has(pack.name)
  claim if build(manifest, scans, good_until, with_totals) returns report {
    not report.is_settled()
  }
}

// The harm: the pharmacy is told that it's done, while two of its packs may bear one serial number.
pub proof fn a_pack_in_two_places_never_settles(
  manifest: Manifest,
  scans: [Scan],
  good_until: Date?,
  with_totals: Bool,
  serial: Code,
  here: Code?,
  there: Code?,
) {
  require can_ask(manifest, good_until, with_totals)
  require rules.was_found(scans, serial, here), rules.was_found(scans, serial, there), here != there
  claim if build(manifest, scans, good_until, with_totals) returns report {
    not report.is_settled()
  }
}

// The harm: the pharmacy is told that it's done, while a pack's barcode contradicts the supplier or
// another scan.
pub proof fn a_contradicted_barcode_never_settles(
  manifest: Manifest,
  scans: [Scan],
  good_until: Date?,
  with_totals: Bool,
  serial: Code,
  here: Label?,
  there: Label?,
  seen: Batch,
  other: Batch,
) {
  require manifest.notation == :gs1, scans.has(:pack(Pack { name: serial, batch: seen }, here))
  require manifest.pack_batches.get(serial) == other
    or scans.has(:pack(Pack { name: serial, batch: other }, there))
  claim if build(manifest, scans, good_until, with_totals) returns report and report.is_settled() {
    (seen.lot is none or other.lot is none or seen.lot == other.lot)
      and (seen.expiry is none or other.expiry is none or seen.expiry == other.expiry)
  }

  // All four are among what the rules compare.
  prove if seen.lot is some(lot) { rules.has_mark(manifest, scans, serial, :lot(lot)) }
  prove if other.lot is some(lot) { rules.has_mark(manifest, scans, serial, :lot(lot)) }
  prove if seen.expiry is some(date) { rules.has_mark(manifest, scans, serial, :date(date)) }
  prove if other.expiry is some(date) { rules.has_mark(manifest, scans, serial, :date(date)) }
}

// The harm: the pharmacy is told that it's done, while a pack's barcode contradicts the label of
// its case or its pallet.
pub proof fn a_contradicted_label_never_settles(
  manifest: Manifest,
  scans: [Scan],
  good_until: Date?,
  with_totals: Bool,
  serial: Code,
  place: Label?,
  own: Batch,
  label: Label,
) {
  require manifest.notation == :gs1, rules.is_under_label(manifest, scans, serial, label)
  require manifest.pack_batches.get(serial) == own
    or scans.has(:pack(Pack { name: serial, batch: own }, place))
  claim if build(manifest, scans, good_until, with_totals) returns report and report.is_settled() {
    (own.lot is none or label.batch.lot is none or own.lot == label.batch.lot)
      and (own.expiry is none or label.batch.expiry is none or own.expiry == label.batch.expiry)
  }

  // All four are among what the rules compare.
  prove if own.lot is some(lot) { rules.has_mark(manifest, scans, serial, :lot(lot)) }
  prove if label.batch.lot is some(lot) { rules.has_mark(manifest, scans, serial, :lot(lot)) }
  prove if own.expiry is some(date) { rules.has_mark(manifest, scans, serial, :date(date)) }
  prove if label.batch.expiry is some(date) { rules.has_mark(manifest, scans, serial, :date(date)) }
}

// The harm: the pharmacy is told that it's done, and shelves a pack from a case or a pallet whose
// label says that it's too old.
pub proof fn an_expired_label_never_settles(
  manifest: Manifest,
  scans: [Scan],
  good_until: Date,
  with_totals: Bool,
  serial: Code,
  label: Label,
) {
  require manifest.notation == :gs1, rules.is_under_label(manifest, scans, serial, label)
  require label.batch.expiry is some(date) and date < good_until
  claim if build(manifest, scans, good_until, with_totals) returns report {
    not report.is_settled()
  }
}

// The harm: the pharmacy is told that it's done, and shelves old stock from a case that it never
// opened.
pub proof fn settling_vouches_for_each_unseen_date(
  manifest: Manifest,
  scans: [Scan],
  good_until: Date,
  with_totals: Bool,
  unseen: Code,
) {
  require manifest.notation == :gs1, manifest.case_of.has(unseen)
  require not rules.was_scanned(scans, unseen)
  claim if build(manifest, scans, good_until, with_totals) returns report and report.is_settled() {
    if manifest.pack_batches.get(unseen)?.expiry is some(date) {
      date >= good_until
    } else {
      any date: Date {
        rules.takes_from_label(manifest, scans, unseen, :date(date)) and date >= good_until
      }
    }
  }
}

// The whole report is the same, down to the order of each list.
pub proof fn repeats_and_order_change_no_report(
  manifest: Manifest,
  scans: [Scan],
  others: [Scan],
  good_until: Date?,
  with_totals: Bool,
) {
  require can_ask(manifest, good_until, with_totals)
  require every scan in scans { others.has(scan) }
  require every scan in others { scans.has(scan) }
  claim if build(manifest, scans, good_until, with_totals) returns one {
    if build(manifest, others, good_until, with_totals) returns other {
      one == other and one.cases.keys() == other.cases.keys()
    }
  }

  same_but_for_totals(manifest, scans, others, good_until, with_totals, with_totals)
  if build(manifest, scans, good_until, with_totals) returns one {
    if build(manifest, others, good_until, with_totals) returns other {
      if one.totals is some(these) and other.totals is some(those) {
        totals.same_totals(these, those, one.packs(), manifest, scans, others)
      }
    }
  }
}

// Asking for the totals changes nothing else in the report, nor whether it's settled.
pub proof fn totals_change_nothing_else(manifest: Manifest, scans: [Scan], good_until: Date?) {
  require can_ask(manifest, good_until, true)
  claim if build(manifest, scans, good_until, false) returns without {
    if build(manifest, scans, good_until, true) returns totalled {
      without == (Report { ..totalled, totals: none })
        and without.cases.keys() == totalled.cases.keys()
        and without.is_settled() == totalled.is_settled()
    }
  }

  same_but_for_totals(manifest, scans, scans, good_until, false, true)
}

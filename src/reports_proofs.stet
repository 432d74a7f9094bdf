// Lemmas that show that the claims on `build` leave room for just one report.
part of reports

proof fn same_but_for_totals(
  manifest: Manifest,
  scans: [Scan],
  others: [Scan],
  good_until: Date?,
  with_totals: Bool,
  other_with_totals: Bool,
) {
  require can_ask(manifest, good_until, with_totals or other_with_totals)
  require every scan in scans { others.has(scan) }
  require every scan in others { scans.has(scan) }
  claim if build(manifest, scans, good_until, with_totals) returns one {
    if build(manifest, others, good_until, other_with_totals) returns other {
      one == (Report { ..other, totals: one.totals }) and one.cases.keys() == other.cases.keys()
    }
  }

  rules.only_the_set_of_scans_counts(manifest, scans, others)
  same_packs_are_due(manifest, scans, others)
  if build(manifest, scans, good_until, with_totals) returns one {
    if build(manifest, others, good_until, other_with_totals) returns other {
      // Without this and the next step, the proof needs a long search.
      prove every label: Code {
        trust.due_standing(manifest, scans, label) == trust.due_standing(manifest, others, label)
      }

      prove every label: Code { one.cases.has(label) == other.cases.has(label) }
      case_lists.same_cases(one.cases, other.cases)
      case_lists.one_urgent_order(one.cases_to_open, other.cases_to_open, one.cases)
      case_lists.one_urgent_order(one.cases_to_find, other.cases_to_find, one.cases)
      same_members_sorted(one.undeclared_labels, other.undeclared_labels, (x, y) => x < y)
      prove every serial: Code {
        times_in(one.unexpected, serial) == times_in(other.unexpected, serial)
      }

      same_members_sorted(one.unexpected, other.unexpected, (x, y) => x < y)
      if one.mismatches is some(these) and other.mismatches is some(those) {
        batches.same_mismatches(these, those, manifest, scans, others)
      }

      if one.short_dated is some(these) and other.short_dated is some(those) {
        batches.same_short_dated(these, those, manifest, scans, others, good_until)
      }

      copies.same_copies(one.possible_copies, other.possible_copies, scans, others)
      surprises.same_surprises(one.surprises, other.surprises, manifest, scans, others)
    }
  }
}

proof fn same_packs_are_due(manifest: Manifest, scans: [Scan], others: [Scan]) {
  require every scan in scans { others.has(scan) }
  require every scan in others { scans.has(scan) }
  claim every serial: Code {
    trust.due_status(manifest, scans, serial) == trust.due_status(manifest, others, serial)
  }

  claim every status: trust.Status {
    declared_packs_due(status, manifest, scans) == declared_packs_due(status, manifest, others)
  } by {
    filter_same(
      manifest.case_of.keys(),
      serial => trust.due_status(manifest, scans, serial) == status,
      serial => trust.due_status(manifest, others, serial) == status,
    )
  }

  claim every label: Code {
    missing_from(manifest, scans, label) == missing_from(manifest, others, label)
  }
}

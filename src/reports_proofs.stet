// Lemmas for the claims on `build`. Most show that those leave room for just one report.
part of reports

proof fn same_but_for_totals(
  manifest: Manifest,
  scans: [Scan],
  others: [Scan],
  good_until: Date?,
  with_totals: Bool,
  other_with_totals: Bool,
) {
  require every scan in scans { others.has(scan) }
  require every scan in others { scans.has(scan) }
  claim if build(manifest, scans, good_until, with_totals) returns one {
    if build(manifest, others, good_until, other_with_totals) returns other {
      one == (Report { ..other, totals: one.totals }) and one.cases.keys() == other.cases.keys()
    }
  }

  rules.only_the_set_of_scans_counts(manifest, scans, others)
  same_packs_are_due(manifest, scans, others)
  if build(manifest, scans, good_until, with_totals) returns one {
    if build(manifest, others, good_until, other_with_totals) returns other {
      // Without this and the next step, the proof needs a long search.
      prove every label: Code {
        trust.due_standing(manifest, scans, label) == trust.due_standing(manifest, others, label)
      }

      prove every label: Code { one.cases.has(label) == other.cases.has(label) }
      same_cases(one.cases, other.cases)
      one_urgent_order(one.cases_to_open, other.cases_to_open, one.cases)
      one_urgent_order(one.cases_to_find, other.cases_to_find, one.cases)
      one_ascending_order(one.undeclared_labels, other.undeclared_labels)
      prove every serial: Code {
        times_in(one.unexpected, serial) == times_in(other.unexpected, serial)
      }

      one_ascending_order(one.unexpected, other.unexpected)
      if one.mismatches is some(these) and other.mismatches is some(those) {
        batches.same_mismatches(these, those, manifest, scans, others)
      }

      if one.short_dated is some(these) and other.short_dated is some(those) {
        batches.same_short_dated(these, those, manifest, scans, others, good_until)
      }

      same_copies(one.possible_copies, other.possible_copies, scans, others)
      same_surprises(one.surprises, other.surprises, manifest, scans, others)
    }
  }
}

proof fn same_packs_are_due(manifest: Manifest, scans: [Scan], others: [Scan]) {
  require every scan in scans { others.has(scan) }
  require every scan in others { scans.has(scan) }
  claim every serial: Code {
    trust.due_status(manifest, scans, serial) == trust.due_status(manifest, others, serial)
  }

  claim every status: Status {
    declared_packs_due(status, manifest, scans) == declared_packs_due(status, manifest, others)
  } by {
    filter_same(
      manifest.case_of.keys(),
      serial => trust.due_status(manifest, scans, serial) == status,
      serial => trust.due_status(manifest, others, serial) == status,
    )
  }

  claim every label: Code {
    missing_from(manifest, scans, label) == missing_from(manifest, others, label)
  }
}

proof fn same_cases(one: Map<Code, CaseSummary>, other: Map<Code, CaseSummary>) {
  require one.keys() == other.keys()
  require every label, summary in one { other.get(label) == summary }
  claim one == other
  claim every a: Code {
    every b: Code { is_more_urgent(one, a, b) == is_more_urgent(other, a, b) }
  }
}

proof fn one_urgent_order(one: [Code], other: [Code], cases: Map<Code, CaseSummary>) {
  require has_most_urgent_first(one, cases), has_most_urgent_first(other, cases)
  require every label: Code { one.has(label) == other.has(label) }
  claim identical(one, other)

  same_members_sorted(one, other, (a, b) => is_more_urgent(cases, a, b))
}

proof fn one_ascending_order(one: [Code], other: [Code]) {
  require is_ascending(one), is_ascending(other)
  require every code: Code { one.has(code) == other.has(code) }
  claim identical(one, other)

  same_members_sorted(one, other, (a, b) => a < b)
}

proof fn same_surprises(
  one: [Surprise],
  other: [Surprise],
  manifest: Manifest,
  scans: [Scan],
  others: [Scan],
) {
  require every scan in scans { others.has(scan) }
  require every scan in others { scans.has(scan) }
  require are_the_surprises(one, manifest, scans), are_the_surprises(other, manifest, others)
  claim identical(one, other)

  same_members_sorted(one, other, (a, b) => a.goes_before(b))
}

proof fn same_copies(one: [PossibleCopy], other: [PossibleCopy], scans: [Scan], others: [Scan]) {
  require every scan in scans { others.has(scan) }
  require every scan in others { scans.has(scan) }
  require are_the_copies(one, scans), are_the_copies(other, others)
  claim identical(one, other)

  prove every a in one {
    every b in other {
      if a.serial == b.serial { identical(a, b) }
    }
  } by {
    if a.serial == b.serial { one_ascending_order(a.found_in, b.found_in) }
  }

  same_members_sorted(one, other, (a, b) => a.serial < b.serial)
}

proof fn each_copy_is_a_surprise(surprises: [Surprise], manifest: Manifest, scans: [Scan]) {
  require are_the_surprises(surprises, manifest, scans)
  claim show_each_copy(surprises, scans)

  prove every serial: Code {
    every found_in: Code? {
      declared_in = manifest.case_of.get(serial)
      if rules.was_found(scans, serial, found_in) and found_in != declared_in {
        surprises.has(Surprise { serial, declared_in, found_in })
      }
    }
  }
}

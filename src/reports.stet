// Puts together the lists that staff act on. No list depends on the order of the scans.
part reports_proofs, reports_theorems

import json { Json }
import time { Date }
import ./batches { Mismatch, ShortDated }
import ./case_lists { CaseSummary }
import ./codes { Batch, Code, Label, Pack, ascending, is_ascending }
import ./copies { PossibleCopy }
import ./manifests { Manifest }
import ./marks
import ./pack_lists { PackLists, declared_packs_due, lists_exactly, times_in }
import ./rules
import ./scans { Scan }
import ./surprises { Surprise }
import ./totals { Total }
import ./trust

pub data Report {
  cases_to_open: List<Code>,
  cases_to_find: List<Code>,
  undeclared_labels: List<Code>,
  mismatches: List<Mismatch>?,  // this and the next are none unless the codes are barcodes
  short_dated: List<ShortDated>?,
  possible_copies: List<PossibleCopy>,
  surprises: List<Surprise>,
  totals: List<Total>?,  // none unless they were asked for
  cases: Map<Code, CaseSummary>,
  confirmed: List<Code>,
  inferred: List<Code>,
  missing: List<Code>,
  unexpected: List<Code>,
}

// Other programs read these names, and those of the standings, through --json.
pub Report is Json

// Once every pack and label has been accounted for, a surprise needs no more work, unless it's a
// possible copy.
pub fn Report.is_settled(self) -> Bool {
  @possible_copies.is_empty()
    and (@mismatches?.is_empty() else true)
    and (@short_dated?.is_empty() else true)
    and [@missing, @unexpected, @cases_to_open, @cases_to_find, @undeclared_labels].all(
      list => list.is_empty()
    )
}

spec fn Report.packs(self) -> PackLists {
  PackLists {
    confirmed: @confirmed,
    inferred: @inferred,
    missing: @missing,
    unexpected: @unexpected,
  }
}

spec fn missing_from(manifest: Manifest, scans: [Scan], label: Code) -> Int {
  manifest.case_of.entry_list()
    .count(pack => pack.value == label and trust.due_status(manifest, scans, pack.key) == :missing)
}

// Only barcodes have products, lots and dates, so neither option may be given with plain codes.
pub spec fn can_ask(manifest: Manifest, good_until: Date?, with_totals: Bool) -> Bool {
  manifest.notation == :gs1 or (good_until is none and not with_totals)
}

pub fn build(
  manifest: Manifest,
  scans: [Scan],
  good_until: Date? = none,
  with_totals: Bool = false,
) -> Report {
  proved require can_ask(manifest, good_until, with_totals)

  claim lists_exactly(result.confirmed, :confirmed, manifest, scans)
  claim lists_exactly(result.inferred, :inferred, manifest, scans)
  claim lists_exactly(result.missing, :missing, manifest, scans)
  claim lists_exactly(result.unexpected, :unexpected, manifest, scans)

  // A declared case is to be opened exactly when it has lost a pack and is still unopened.
  claim every label, _ in manifest.cases {
    result.cases_to_open.has(label)
      == (rules.has_lost_a_pack(manifest, scans, label)
        and not rules.was_opened(manifest, scans, label))
  }

  // The only other labels to open are undeclared ones that nobody has opened.
  claim every label: Code {
    manifest.cases.has(label)
      or result.cases_to_open.has(label)
        == (rules.is_undeclared_label(manifest, scans, label)
          and not rules.was_opened(manifest, scans, label))
  }

  claim every label: Code {
    result.cases_to_find.has(label)
      == (manifest.cases.has(label) and rules.is_to_be_found(manifest, scans, label))
  }

  claim every label: Code {
    result.undeclared_labels.has(label) == rules.is_undeclared_label(manifest, scans, label)
  }

  claim (result.mismatches is not none) == (manifest.notation == :gs1)
  claim (result.short_dated is not none) == (manifest.notation == :gs1)
  claim if result.mismatches is some(list) { batches.are_the_mismatches(list, manifest, scans) }
  claim if result.short_dated is some(list) {
    batches.are_the_short_dated(list, manifest, scans, good_until)
  }

  claim (result.totals is not none) == with_totals
  claim if result.totals is some(list) {
    totals.are_the_totals(list, result.packs(), manifest, scans)
  }

  // The harm: a pack is booked in or claimed for twice, or not at all.
  claim if result.totals is some(list) { totals.count_each_pack_once(list, result.packs()) }

  claim copies.are_the_copies(result.possible_copies, scans)
  claim surprises.are_the_surprises(result.surprises, manifest, scans)
  claim result.is_settled() == rules.is_settled(manifest, scans, good_until)

  claim result.cases.keys() == manifest.cases.keys()
  claim every label, summary in result.cases {
    summary.pallet == manifest.cases[label].pallet
      and summary.standing == trust.due_standing(manifest, scans, label)
      and summary.missing_packs == missing_from(manifest, scans, label)
  }

  // The order of each list. None of them has a repeat.
  claim case_lists.has_most_urgent_first(result.cases_to_open, result.cases)
  claim case_lists.has_most_urgent_first(result.cases_to_find, result.cases)
  claim is_ascending(result.undeclared_labels)
  claim is_ascending(result.unexpected)
  claim result.confirmed == declared_packs_due(:confirmed, manifest, scans)
  claim result.inferred == declared_packs_due(:inferred, manifest, scans)
  claim result.missing == declared_packs_due(:missing, manifest, scans)

  verdict = trust.reconcile(manifest, scans)
  packs = pack_lists.by_status(manifest, scans, verdict)
  cases = case_lists.summarize(manifest, verdict)
  surprising = surprises.find(manifest, scans)

  var mismatches: List<Mismatch>? = none, short_dated: List<ShortDated>? = none
  var rows: List<Total>? = none
  if manifest.notation == :gs1 {
    ledger = marks.gather(manifest, scans)
    if with_totals { rows = totals.add_up(packs, manifest, scans, ledger) }
    findings = batches.check(manifest, scans, ledger, packs.unexpected, good_until)
    mismatches = findings.mismatches
    short_dated = findings.short_dated
  }

  report = Report {
    cases_to_open: case_lists.to_open(cases, verdict.undeclared_unopened),
    cases_to_find: case_lists.to_find(cases),
    undeclared_labels: ascending(verdict.undeclared_unopened + verdict.undeclared_opened),
    mismatches,
    short_dated,
    possible_copies: copies.find(manifest, scans, surprising),
    surprises: surprising,
    totals: rows,
    cases,
    confirmed: packs.confirmed,
    inferred: packs.inferred,
    missing: packs.missing,
    unexpected: packs.unexpected,
  }

  // Whatever comes first in one of these lists shows that the delivery isn't settled.
  spec is_settled = rules.is_settled(manifest, scans, good_until)
  prove if report.missing.first() is some(serial) {
    times_in(report.missing, serial) > 0 and not is_settled
  }

  prove if report.unexpected.first() is some(serial) {
    times_in(report.unexpected, serial) > 0 and not is_settled
  }

  prove if report.cases_to_open.first() is some(label) {
    report.cases_to_open.has(label) and not is_settled
  }

  prove if report.cases_to_find.first() is some(label) {
    report.cases_to_find.has(label) and not is_settled
  }

  prove if report.undeclared_labels.first() is some(label) {
    report.undeclared_labels.has(label) and not is_settled
  }

  prove if report.possible_copies.first() is some(found) {
    rules.is_possible_copy(scans, found.serial) and not is_settled
  }

  prove if report.mismatches is some(list) and list.first() is some(found) {
    rules.is_mismatch(manifest, scans, found.serial) and not is_settled
  }

  prove if report.short_dated is some(list) and list.first() is some(found) {
    rules.is_short_dated(manifest, scans, good_until, found.serial) and not is_settled
  }

  report
}

// Turns the verdict into the lists that staff act on. No list depends on the order of the scans.
import json { Json }
import ./codes { Code }
import ./manifests { Manifest }
import ./rules
import ./scans { Scan }
import ./trust { Standing, Status, Verdict }

pub data CaseSummary { pallet: Code?, standing: Standing, missing_packs: Int = 0 }

// A place where a pack was found although it wasn't declared there.
pub data Surprise { serial: Code, declared_in: Code?, found_in: Code? }

pub data Report {
  cases_to_open: List<Code>,
  cases_to_find: List<Code>,  // nothing speaks against these, so their own labels would settle them
  undeclared_labels: List<Code>,
  surprises: List<Surprise>,
  cases: Map<Code, CaseSummary>,
  confirmed: List<Code>,
  inferred: List<Code>,
  missing: List<Code>,
  unexpected: List<Code>,
}

// Other programs read these names, and those of the standings, through --json.
pub Report is Json

// A surprise alone needs no more work, if every pack and label has since been accounted for.
pub fn Report.is_settled(self) -> Bool {
  [@missing, @unexpected, @cases_to_open, @cases_to_find, @undeclared_labels].all(
    list => list.is_empty()
  )
}

spec fn times_in(list: [Code], code: Code) -> Int { list.count(item => item == code) }

fn packs_with(verdict: Verdict, status: Status) -> List<Code> {
  claim every serial: Code {
    times_in(result, serial) == if verdict.packs.get(serial) == status { 1 } else { 0 }
  }

  verdict.packs.keys().filter(serial => verdict.packs[serial] == status)
}

fn summarize_cases(manifest: Manifest, verdict: Verdict) -> Map<Code, CaseSummary> {
  claim every label: Code { result.has(label) == manifest.cases.has(label) }
  claim every label, summary in result { verdict.cases.get(label) == summary.standing }

  var summaries = Map<Code, CaseSummary>()
  for label, case in manifest.cases {
    summaries[label] = CaseSummary { pallet: case.pallet, standing: verdict.cases[label] }
  }

  for serial, label in manifest.case_of {
    if verdict.packs[serial] == :missing { summaries[label].missing_packs += 1 }
  }

  summaries
}

// The case that could settle the most packs comes first. Ties keep the supplier's order.
fn most_missing_first(cases: Map<Code, CaseSummary>, wanted: fn(Standing) -> Bool) -> List<Code> {
  claim every label: Code {
    result.has(label) == (cases.get(label) is some(case) and wanted(case.standing))
  }

  cases.keys()
    .filter(label => wanted(cases[label].standing))
    .sorted_by(label => -cases[label].missing_packs)
}

fn find_surprises(manifest: Manifest, scans: [Scan]) -> List<Surprise> {
  var surprises = List<Surprise>()
  for scan in scans {
    :pack(serial, found_in) = scan else continue
    declared_in = manifest.case_of.get(serial)
    if declared_in is none or trust.strayed_from(manifest, serial, found_in) is not none {
      surprises.push(Surprise { serial, declared_in, found_in })
    }
  }

  surprises.sort_by(
    surprise => (surprise.serial[..], surprise.found_in.map(label => label[..]) else "")
  )
  surprises.dedup()
  surprises
}

// The list has each pack that's due this status once, and nothing else.
spec fn lists_exactly(list: [Code], status: Status, manifest: Manifest, scans: [Scan]) -> Bool {
  every serial: Code {
    times_in(list, serial)
      == if (manifest.case_of.has(serial) or rules.was_scanned(scans, serial))
          and trust.due_status(manifest, scans, serial) == status {
            1
          } else {
            0
          }
  }
}

pub fn build(manifest: Manifest, scans: [Scan]) -> Report {
  claim lists_exactly(result.confirmed, :confirmed, manifest, scans)
  claim lists_exactly(result.inferred, :inferred, manifest, scans)
  claim lists_exactly(result.missing, :missing, manifest, scans)
  claim lists_exactly(result.unexpected, :unexpected, manifest, scans)

  // A declared case is to be opened exactly when it has lost a pack and is still unopened.
  claim every label, _ in manifest.cases {
    result.cases_to_open.has(label)
      == (rules.has_lost_a_pack(manifest, scans, label) and not rules.was_opened(scans, label))
  }

  // The only other labels to open are undeclared ones that nobody has opened.
  claim every label: Code {
    manifest.cases.has(label)
      or result.cases_to_open.has(label)
        == (rules.is_undeclared_label(manifest, scans, label)
          and not rules.was_opened(scans, label))
  }

  claim every label: Code {
    result.cases_to_find.has(label)
      == (manifest.cases.has(label) and rules.is_to_be_found(manifest, scans, label))
  }

  claim every label: Code {
    result.undeclared_labels.has(label) == rules.is_undeclared_label(manifest, scans, label)
  }

  claim result.is_settled() == rules.is_settled(manifest, scans)

  verdict = trust.reconcile(manifest, scans)
  cases = summarize_cases(manifest, verdict)
  report = Report {
    cases_to_open: most_missing_first(cases, standing => standing == :lost_a_pack)
      + verdict.undeclared_unopened.sorted(),
    cases_to_find: most_missing_first(
      cases,
      standing => standing is :not_seen | :on_doubtful_pallet,
    ),
    undeclared_labels: (verdict.undeclared_unopened + verdict.undeclared_opened).sorted(),
    surprises: find_surprises(manifest, scans),
    cases,
    confirmed: packs_with(verdict, :confirmed),
    inferred: packs_with(verdict, :inferred),
    missing: packs_with(verdict, :missing),
    unexpected: packs_with(verdict, :unexpected).sorted(),
  }

  // Whatever comes first in one of these lists shows that the delivery isn't settled.
  spec is_settled = rules.is_settled(manifest, scans)
  prove if report.missing.first() is some(serial) {
    times_in(report.missing, serial) > 0 and not is_settled
  }

  prove if report.unexpected.first() is some(serial) {
    times_in(report.unexpected, serial) > 0 and not is_settled
  }

  prove if report.cases_to_open.first() is some(label) {
    report.cases_to_open.has(label) and not is_settled
  }

  prove if report.cases_to_find.first() is some(label) {
    report.cases_to_find.has(label) and not is_settled
  }

  prove if report.undeclared_labels.first() is some(label) {
    report.undeclared_labels.has(label) and not is_settled
  }

  report
}

// The harm: the pharmacy is told that it's done, and shelves a pack that nobody has seen, from a
// case that was opened, that had a pack in somebody's hand, or that nobody saw arrive.
pub proof fn settling_vouches_for_each_unseen_pack(
  manifest: Manifest,
  scans: [Scan],
  unseen: Code,
  label: Code,
) {
  require manifest.case_of.get(unseen) == label, not rules.was_scanned(scans, unseen)
  claim if build(manifest, scans) returns report and report.is_settled() {
    not scans.has(:opened(label))
      and (every scan in scans {
        if scan is :pack(serial, found_in) {
          found_in != label and manifest.case_of.get(serial) != label
        }
      })
      and any scan in scans {
        scan is :sealed(seen) and (seen == label or rules.is_on(manifest, label, seen))
      }
  }
}

// The harm: the pharmacy is told that it's done, while it holds a pack that no supplier declared.
pub proof fn an_undeclared_pack_never_settles(manifest: Manifest, scans: [Scan], scan: Scan) {
  require scans.has(scan), scan is :pack(serial, _) and not manifest.case_of.has(serial)
  claim if build(manifest, scans) returns report { not report.is_settled() }
}

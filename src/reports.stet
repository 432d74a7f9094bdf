// Turns the verdict into the lists that staff act on. No list depends on the order of the scans.
import ./codes { Code }
import ./manifests { Manifest }
import ./scans { Scan }
import ./trust { Standing, Status, Verdict }

pub data CaseSummary { pallet: Code?, standing: Standing, missing_packs: Int = 0 }

// A place where a pack was found although it wasn't declared there.
pub data Surprise { serial: Code, declared_in: Code?, found_in: Code? }

pub data Report {
  cases_to_open: List<Code>,
  cases_to_find: List<Code>,  // nothing speaks against these, so their own labels would settle them
  undeclared_labels: List<Code>,
  surprises: List<Surprise>,
  cases: Map<Code, CaseSummary>,
  confirmed: List<Code>,
  inferred: List<Code>,
  missing: List<Code>,
  unexpected: List<Code>,
}

// A surprise alone needs no more work, if every pack and label has since been accounted for.
pub fn Report.is_settled(self) -> Bool {
  [@missing, @unexpected, @cases_to_open, @cases_to_find, @undeclared_labels].all(
    list => list.is_empty()
  )
}

fn packs_with(verdict: Verdict, status: Status) -> List<Code> {
  verdict.packs.keys().filter(serial => verdict.packs[serial] == status)
}

fn summarize_cases(manifest: Manifest, verdict: Verdict) -> Map<Code, CaseSummary> {
  var summaries = Map<Code, CaseSummary>()
  for label, case in manifest.cases {
    summaries[label] = CaseSummary { pallet: case.pallet, standing: verdict.cases[label] }
  }

  for serial, label in manifest.case_of {
    if verdict.packs[serial] == :missing { summaries[label].missing_packs += 1 }
  }

  summaries
}

// The case that could settle the most packs comes first. Ties keep the supplier's order.
fn most_missing_first(cases: Map<Code, CaseSummary>, wanted: fn(Standing) -> Bool) -> List<Code> {
  cases.keys()
    .filter(label => wanted(cases[label].standing))
    .sorted_by(label => -cases[label].missing_packs)
}

fn find_surprises(manifest: Manifest, scans: [Scan]) -> List<Surprise> {
  var surprises = List<Surprise>()
  for scan in scans {
    :pack(serial, found_in) = scan else continue
    declared_in = manifest.case_of.get(serial)
    if declared_in is none or trust.strayed_from(manifest, serial, found_in) is not none {
      surprises.push(Surprise { serial, declared_in, found_in })
    }
  }

  surprises.sort_by(
    surprise => (surprise.serial[..], surprise.found_in.map(label => label[..]) else "")
  )
  surprises.dedup()
  surprises
}

pub fn build(manifest: Manifest, scans: [Scan]) -> Report {
  verdict = trust.reconcile(manifest, scans)
  cases = summarize_cases(manifest, verdict)
  Report {
    cases_to_open: most_missing_first(cases, standing => standing == :lost_a_pack)
      + verdict.undeclared_unopened.sorted(),
    cases_to_find: most_missing_first(
      cases,
      standing => standing is :not_seen | :on_doubtful_pallet,
    ),
    undeclared_labels: (verdict.undeclared_unopened + verdict.undeclared_opened).sorted(),
    surprises: find_surprises(manifest, scans),
    cases,
    confirmed: packs_with(verdict, :confirmed),
    inferred: packs_with(verdict, :inferred),
    missing: packs_with(verdict, :missing),
    unexpected: packs_with(verdict, :unexpected).sorted(),
  }
}

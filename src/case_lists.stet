// Sums up each declared case, and lists those that staff should open or find, most urgent first.
part case_lists_proofs

import ./codes { Code, ascending }
import ./manifests { Manifest }
import ./trust { Standing, Verdict }

pub data CaseSummary { pallet: Code?, standing: Standing, missing_packs: Int = 0 }

spec fn missing_among(packs: [MapEntry<Code, Code>], verdict: Verdict, label: Code) -> Int {
  packs.count(pack => pack.value == label and verdict.packs.get(pack.key) == :missing)
}

pub fn summarize(manifest: Manifest, verdict: Verdict) -> Map<Code, CaseSummary> {
  claim every label: Code { result.has(label) == manifest.cases.has(label) }
  claim result.keys() == manifest.cases.keys()
  claim every label, summary in result {
    verdict.cases.get(label) == summary.standing and manifest.cases[label].pallet == summary.pallet
  }

  claim every label, summary in result {
    summary.missing_packs == missing_among(manifest.case_of.entry_list(), verdict, label)
  }

  var summaries = Map<Code, CaseSummary>()
  for label, case in manifest.cases {
    invariant summaries.keys() + _rest.keys() == manifest.cases.keys()
    invariant every _, summary in summaries { summary.missing_packs == 0 }

    summaries[label] = CaseSummary { pallet: case.pallet, standing: verdict.cases[label] }
  }

  spec packs = manifest.case_of.entry_list()
  spec var done = 0
  for serial, label in manifest.case_of {
    invariant 0 <= done <= packs.size and _rest.entry_list() == packs[done..]
    invariant summaries.keys() == manifest.cases.keys()
    invariant every counted: Code {
      if summaries.get(counted) is some(summary) {
        summary.missing_packs == missing_among(packs[..done], verdict, counted)
      }
    }

    prove packs[done].key == serial and packs[done].value == label
    prove every counted: Code {
      missing_among(packs[..done + 1], verdict, counted)
        == missing_among(packs[..done], verdict, counted)
          + Int(counted == label and verdict.packs.get(serial) == :missing)
    }

    if verdict.packs[serial] == :missing { summaries[label].missing_packs += 1 }
    spec done += 1
  }

  summaries
}

// Declared cases go by their missing packs and then by the supplier's order. The rest come after
// them, by label.
spec fn is_more_urgent(cases: Map<Code, CaseSummary>, one: Code, other: Code) -> Bool {
  first = cases.get(one) else return not cases.has(other) and one < other
  second = cases.get(other) else return true
  first.missing_packs > second.missing_packs
    or (first.missing_packs == second.missing_packs and appears_before(cases.keys(), one, other))
}

pub spec fn has_most_urgent_first(list: [Code], cases: Map<Code, CaseSummary>) -> Bool {
  every later in 0..list.size {
    every at in 0..later { is_more_urgent(cases, list[at], list[later]) }
  }
}

// The case that could settle the most packs comes first. Ties keep the supplier's order.
fn most_missing_first(cases: Map<Code, CaseSummary>, wanted: fn(Standing) -> Bool) -> List<Code> {
  claim every label: Code {
    result.has(label) == (cases.get(label) is some(case) and wanted(case.standing))
  }

  claim has_most_urgent_first(result, cases)

  cases.keys()
    .filter(label => wanted(cases[label].standing))
    .sorted_by(label => -cases[label].missing_packs)
}

pub fn to_open(cases: Map<Code, CaseSummary>, undeclared: [Code]) -> List<Code> {
  proved require undeclared.all_distinct(label => label)
  proved require every label in undeclared { not cases.has(label) }
  claim every label: Code {
    result.has(label) == (cases.get(label)?.standing == :lost_a_pack or undeclared.has(label))
  }

  claim has_most_urgent_first(result, cases)

  most_missing_first(cases, standing => standing == :lost_a_pack) + ascending(undeclared)
}

// Nothing speaks against these, so their own labels would settle them.
pub fn to_find(cases: Map<Code, CaseSummary>) -> List<Code> {
  claim every label: Code {
    result.has(label) == (cases.get(label)?.standing is some(:not_seen | :on_doubtful_pallet))
  }

  claim has_most_urgent_first(result, cases)

  most_missing_first(cases, standing => standing is :not_seen | :on_doubtful_pallet)
}

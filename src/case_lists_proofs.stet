// Lemmas that show that the same cases can be listed in just one order.
part of case_lists

pub proof fn same_cases(one: Map<Code, CaseSummary>, other: Map<Code, CaseSummary>) {
  require one.keys() == other.keys()
  require every label, summary in one { other.get(label) == summary }
  claim one == other
  claim every a: Code {
    every b: Code { is_more_urgent(one, a, b) == is_more_urgent(other, a, b) }
  }
}

pub proof fn one_urgent_order(one: [Code], other: [Code], cases: Map<Code, CaseSummary>) {
  require has_most_urgent_first(one, cases), has_most_urgent_first(other, cases)
  require every label: Code { one.has(label) == other.has(label) }
  claim identical(one, other)

  same_members_sorted(one, other, (a, b) => is_more_urgent(cases, a, b))
}

// Lemmas about the claims on `add_up`.
part of totals

spec fn has_row_for(list: [Total], serial: Code, manifest: Manifest, scans: [Scan]) -> Bool {
  list.any(total => total.group().holds(serial, manifest, scans))
}

proof fn columns_add_up(list: [Total], packs: PackLists, manifest: Manifest, scans: [Scan]) {
  require are_the_totals(list, packs, manifest, scans)
  require have_groups(packs.confirmed, manifest, scans),
    have_groups(packs.inferred, manifest, scans)
  require have_groups(packs.missing, manifest, scans),
    have_groups(packs.unexpected, manifest, scans)
  claim count_each_pack_once(list, packs)

  column_adds_up(list, total => total.confirmed, packs.confirmed, manifest, scans)
  column_adds_up(list, total => total.inferred, packs.inferred, manifest, scans)
  column_adds_up(list, total => total.missing, packs.missing, manifest, scans)
  column_adds_up(list, total => total.unexpected, packs.unexpected, manifest, scans)
}

proof fn column_adds_up(
  list: [Total],
  column: fn(Total) -> Int,
  serials: [Code],
  manifest: Manifest,
  scans: [Scan],
) {
  require list.all_distinct(total => total.group()), have_groups(serials, manifest, scans)
  require every group: Group {
    if group.count_in(serials, manifest, scans) > 0 { list.any(total => total.group() == group) }
  }

  require every total in list {
    column(total) == total.group().count_in(serials, manifest, scans)
  }

  claim list.sum(column) == serials.size

  groups_add_up(list, serials, manifest, scans)
}

proof fn groups_add_up(list: [Total], serials: [Code], manifest: Manifest, scans: [Scan]) {
  require list.all_distinct(total => total.group())
  require every serial in serials { has_row_for(list, serial, manifest, scans) }
  claim list.sum(total => total.group().count_in(serials, manifest, scans)) == serials.size
  decreases serials.size

  if serials.last() is some(last) {
    rest = serials[..serials.size - 1]
    groups_add_up(list, rest, manifest, scans)
    if list.find_where(total => total.group().holds(last, manifest, scans)) is some(at) {
      sum_differs_at(
        list,
        at,
        total => total.group().count_in(serials, manifest, scans),
        total => total.group().count_in(rest, manifest, scans),
      )
    }
  }
}

// The claim on `add_up` leaves room for just one answer, whatever the order of the scans.
pub proof fn same_totals(
  one: [Total],
  other: [Total],
  packs: PackLists,
  manifest: Manifest,
  scans: [Scan],
  others: [Scan],
) {
  require every scan in scans { others.has(scan) }
  require every scan in others { scans.has(scan) }
  require are_the_totals(one, packs, manifest, scans),
    are_the_totals(other, packs, manifest, others)
  claim identical(one, other)

  same_counts(packs.confirmed, manifest, scans, others)
  same_counts(packs.inferred, manifest, scans, others)
  same_counts(packs.missing, manifest, scans, others)
  same_counts(packs.unexpected, manifest, scans, others)
  same_members_sorted(one, other, (a, b) => a.group().goes_before(b.group()))
}

proof fn same_counts(serials: [Code], manifest: Manifest, scans: [Scan], others: [Scan]) {
  require every scan in scans { others.has(scan) }
  require every scan in others { scans.has(scan) }
  claim every group: Group {
    group.count_in(serials, manifest, scans) == group.count_in(serials, manifest, others)
  } by {
    prove every serial: Code {
      every lot: Text {
        rules.was_scanned_with(scans, serial, :lot(lot))
          == rules.was_scanned_with(others, serial, :lot(lot))
      }
    }
  }
}

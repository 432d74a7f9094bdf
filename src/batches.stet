// Checks each pack's lots and expiry dates, whether or not the pack was scanned.
import time { Date }
import ./codes { Code }
import ./manifests { Manifest }
import ./marks { Ledger, Marks }
import ./rules
import ./scans { Scan }

// A pack with two different lots or dates, which may be falsified.
pub data Mismatch { serial: Code, lots: List<Text>, dates: List<Date> }

// `date` is the pack's earliest.
pub data ShortDated { serial: Code, declared_in: Code?, date: Date? }

fn disagree(found: Marks) -> Bool {
  found.lots.any(lot => lot != found.lots[0]) or found.dates.any(date => date != found.dates[0])
}

fn mismatch(serial: Code, found: Marks) -> Mismatch {
  claim result.serial == serial and result.is_in_order()
  claim every lot: Text { result.lots.has(lot) == found.has(:lot(lot)) }
  claim every date: Date { result.dates.has(date) == found.has(:date(date)) }

  Marks { lots, dates } = take found.tidied()
  Mismatch { serial, lots, dates }
}

spec fn Mismatch.is_in_order(self) -> Bool {
  @lots.strictly_sorted((one, other) => one < other)
    and @dates.strictly_sorted((one, other) => one < other)
}

// It has each of its pack's lots and dates once, and no other.
spec fn Mismatch.is_complete(self, manifest: Manifest, scans: [Scan]) -> Bool {
  (every lot: Text {
    @lots.has(lot) == rules.has_mark(manifest, scans, @serial, :lot(lot))
  })
    and (every date: Date {
      @dates.has(date) == rules.has_mark(manifest, scans, @serial, :date(date))
    })
    and @is_in_order()
}

pub spec fn are_the_mismatches(list: [Mismatch], manifest: Manifest, scans: [Scan]) -> Bool {
  (every serial: Code {
    list.any(found => found.serial == serial) == rules.is_mismatch(manifest, scans, serial)
  })
    and (every found in list { found.is_complete(manifest, scans) })
    and list.strictly_sorted((one, other) => one.serial < other.serial)
}

// It has its pack's declared case and earliest date, where there are any.
spec fn ShortDated.is_complete(self, manifest: Manifest, scans: [Scan]) -> Bool {
  @declared_in == manifest.case_of.get(@serial)
    and (if @date is some(earliest) { rules.has_mark(manifest, scans, @serial, :date(earliest)) })
    and every date: Date {
      if rules.has_mark(manifest, scans, @serial, :date(date)) {
        @date is some(earliest) and earliest <= date
      }
    }
}

pub spec fn are_the_short_dated(
  list: [ShortDated],
  manifest: Manifest,
  scans: [Scan],
  good_until: Date?,
) -> Bool {
  (every serial: Code {
    list.any(found => found.serial == serial)
      == rules.is_short_dated(manifest, scans, good_until, serial)
  })
    and (every found in list { found.is_complete(manifest, scans) })
    and list.strictly_sorted((one, other) => one.serial < other.serial)
}

pub data Findings { mismatches: List<Mismatch>, short_dated: List<ShortDated> }

// Without a day to reach, no pack is short-dated.
fn Findings.add(edit self, serial: Code, declared_in: Code?, found: Marks, good_until: Date?) {
  if good_until is some(day) and (found.dates.is_empty() or found.dates.any(date => date < day)) {
    @short_dated.push(ShortDated { serial, declared_in, date: found.dates.min() })
  }

  if disagree(found) { @mismatches.push(mismatch(serial, found)) }
}

pub fn check(
  manifest: Manifest,
  scans: [Scan],
  ledger: Ledger,
  unexpected: [Code],
  good_until: Date?,
) -> Findings {
  proved require ledger.sums_up(manifest, scans)
  proved require unexpected.all_distinct(serial => serial)
  proved require every serial: Code {
    unexpected.has(serial)
      == (rules.was_scanned(scans, serial) and not manifest.case_of.has(serial))
  }

  claim are_the_mismatches(result.mismatches, manifest, scans)
  claim are_the_short_dated(result.short_dated, manifest, scans, good_until)

  var findings = Findings { mismatches: [], short_dated: [] }
  for serial, case in manifest.case_of {
    findings.add(serial, case, ledger.of_pack(manifest, serial, case), good_until)
  }

  for serial in unexpected {
    findings.add(serial, none, ledger.of_pack(manifest, serial, none), good_until)
  }

  findings.mismatches.sort_by(found => found.serial[..])
  findings.short_dated.sort_by(found => found.serial[..])
  findings
}

// The claims on `check` leave room for just one answer, whatever the order of the scans.
pub proof fn same_mismatches(
  one: [Mismatch],
  other: [Mismatch],
  manifest: Manifest,
  scans: [Scan],
  others: [Scan],
) {
  require every scan in scans { others.has(scan) }
  require every scan in others { scans.has(scan) }
  require are_the_mismatches(one, manifest, scans), are_the_mismatches(other, manifest, others)
  claim identical(one, other)

  rules.same_marks(manifest, scans, others)
  prove every a in one {
    every b in other {
      if a.serial == b.serial { identical(a, b) }
    }
  } by {
    if a.serial == b.serial {
      same_members_sorted(a.lots, b.lots, (x, y) => x < y)
      same_members_sorted(a.dates, b.dates, (x, y) => x < y)
    }
  }

  same_members_sorted(one, other, (a, b) => a.serial < b.serial)
}

pub proof fn same_short_dated(
  one: [ShortDated],
  other: [ShortDated],
  manifest: Manifest,
  scans: [Scan],
  others: [Scan],
  good_until: Date?,
) {
  require every scan in scans { others.has(scan) }
  require every scan in others { scans.has(scan) }
  require are_the_short_dated(one, manifest, scans, good_until)
  require are_the_short_dated(other, manifest, others, good_until)
  claim identical(one, other)

  rules.same_marks(manifest, scans, others)

  same_members_sorted(one, other, (a, b) => a.serial < b.serial)
}

// Checks each pack's lots and expiry dates, whether or not the pack was scanned.
part batches_proofs

import time { Date }
import ./codes { Code }
import ./manifests { Manifest }
import ./marks { Ledger, Marks }
import ./rules
import ./scans { Scan }

// A pack with two different lots or dates, which may be falsified.
pub data Mismatch { serial: Code, lots: List<Text>, dates: List<Date> }

// `date` is the pack's earliest.
pub data ShortDated { serial: Code, declared_in: Code?, date: Date? }

spec fn Mismatch.is_in_order(self) -> Bool {
  @lots.strictly_sorted((one, other) => one < other)
    and @dates.strictly_sorted((one, other) => one < other)
}

// It has each of its pack's lots and dates once, and no other.
spec fn Mismatch.is_complete(self, manifest: Manifest, scans: [Scan]) -> Bool {
  (every lot: Text {
    @lots.has(lot) == rules.has_mark(manifest, scans, @serial, :lot(lot))
  })
    and (every date: Date {
      @dates.has(date) == rules.has_mark(manifest, scans, @serial, :date(date))
    })
    and @is_in_order()
}

fn as_mismatch(serial: Code, found: Marks) -> Mismatch? {
  claim every manifest: Manifest {
    every scans: List<Scan> {
      if found.are_all_of(manifest, scans, serial) {
        (result is not none) == rules.is_mismatch(manifest, scans, serial)
          and if result is some(mismatch) {
            mismatch.serial == serial and mismatch.is_complete(manifest, scans)
          }
      }
    }
  }

  has_one_lot = found.lots.all(lot => lot == found.lots[0])
  if has_one_lot and found.dates.all(date => date == found.dates[0]) { return none }

  // Unlike the original, a copy has no spare room, which adds up over a million mismatches.
  var listed = copy found
  listed.tidy()
  Mismatch { serial, lots: listed.lots, dates: listed.dates }
}

pub spec fn are_the_mismatches(list: [Mismatch], manifest: Manifest, scans: [Scan]) -> Bool {
  (every serial: Code {
    list.any(found => found.serial == serial) == rules.is_mismatch(manifest, scans, serial)
  })
    and (every found in list { found.is_complete(manifest, scans) })
    and list.strictly_sorted((one, other) => one.serial < other.serial)
}

// It has its pack's declared case and earliest date, where there are any.
spec fn ShortDated.is_complete(self, manifest: Manifest, scans: [Scan]) -> Bool {
  @declared_in == manifest.case_of.get(@serial)
    and (if @date is some(earliest) { rules.has_mark(manifest, scans, @serial, :date(earliest)) })
    and every date: Date {
      if rules.has_mark(manifest, scans, @serial, :date(date)) {
        @date is some(earliest) and earliest <= date
      }
    }
}

// Without a day to reach, no pack is short-dated.
fn as_short_dated(
  serial: Code,
  declared_in: Code?,
  found: Marks,
  good_until: Date?,
) -> ShortDated? {
  claim every manifest: Manifest {
    every scans: List<Scan> {
      if found.are_all_of(manifest, scans, serial)
          and declared_in == manifest.case_of.get(serial)
          and (declared_in is not none or rules.was_scanned(scans, serial)) {
        (result is not none) == rules.is_short_dated(manifest, scans, good_until, serial)
          and if result is some(short) {
            short.serial == serial and short.is_complete(manifest, scans)
          }
      }
    }
  }

  day = try good_until
  earliest = found.dates.min()
  if earliest is some(date) and date >= day { return none }
  ShortDated { serial, declared_in, date: earliest }
}

pub spec fn are_the_short_dated(
  list: [ShortDated],
  manifest: Manifest,
  scans: [Scan],
  good_until: Date?,
) -> Bool {
  (every serial: Code {
    list.any(found => found.serial == serial)
      == rules.is_short_dated(manifest, scans, good_until, serial)
  })
    and (every found in list { found.is_complete(manifest, scans) })
    and list.strictly_sorted((one, other) => one.serial < other.serial)
}

pub data Findings { mismatches: List<Mismatch> = [], short_dated: List<ShortDated> = [] }

fn Findings.add(edit self, serial: Code, declared_in: Code?, found: Marks, good_until: Date?) {
  if take as_mismatch(serial, found) is some(mismatch) { @mismatches.push(mismatch) }
  if take as_short_dated(serial, declared_in, found, good_until) is some(short) {
    @short_dated.push(short)
  }
}

// Each list has what it should for the packs that are done, in any order, and nothing else.
spec fn Findings.cover(
  self,
  is_done: fn(Code) -> Bool,
  manifest: Manifest,
  scans: [Scan],
  good_until: Date?,
) -> Bool {
  (every serial: Code {
    @mismatches.any(found => found.serial == serial)
      == (is_done(serial) and rules.is_mismatch(manifest, scans, serial))
  })
    and (every serial: Code {
      @short_dated.any(found => found.serial == serial)
        == (is_done(serial) and rules.is_short_dated(manifest, scans, good_until, serial))
    })
    and (every found in @mismatches { found.is_complete(manifest, scans) })
    and (every found in @short_dated { found.is_complete(manifest, scans) })
    and @mismatches.all_distinct(found => found.serial)
    and @short_dated.all_distinct(found => found.serial)
}

// `unexpected` has the packs that were scanned but not declared. Only the claims read `scans`.
pub fn check(
  manifest: Manifest,
  scans: [Scan],
  ledger: Ledger,
  unexpected: [Code],
  good_until: Date?,
) -> Findings {
  proved require ledger.sums_up(manifest, scans)
  proved require unexpected.all_distinct(serial => serial)
  proved require every serial: Code {
    unexpected.has(serial)
      == (rules.was_scanned(scans, serial) and not manifest.case_of.has(serial))
  }

  claim are_the_mismatches(result.mismatches, manifest, scans)
  claim are_the_short_dated(result.short_dated, manifest, scans, good_until)

  var findings = Findings {}
  for serial, case in manifest.case_of {
    invariant findings.cover(
      done => manifest.case_of.has(done) and not _rest.has(done),
      manifest,
      scans,
      good_until,
    )

    findings.add(serial, case, ledger.of_pack(manifest, serial, case), good_until)
  }

  for at, serial in unexpected {
    invariant findings.cover(
      done => manifest.case_of.has(done) or unexpected[..at].has(done),
      manifest,
      scans,
      good_until,
    )

    findings.add(serial, none, ledger.of_pack(manifest, serial, none), good_until)
  }

  findings.mismatches.sort_by(found => found.serial[..])
  findings.short_dated.sort_by(found => found.serial[..])
  findings
}

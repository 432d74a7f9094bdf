// Checks each pack's lots and expiry dates, whether or not the pack was scanned.
import time { Date }
import ./codes { Batch, Code }
import ./labels
import ./manifests { Manifest }
import ./rules
import ./scans { Scan }

// A pack with two different lots or dates, which may be falsified.
pub data Mismatch { serial: Code, lots: List<Text>, dates: List<Date> }

// `date` is the pack's earliest.
pub data ShortDated { serial: Code, declared_in: Code?, date: Date? }

// All that the manifest and the scans give for one pack, or for its case and its pallet. Repeats
// are kept, since searching for them would be slow for a pack with many lots.
type Given { lots: List<Text> = [], dates: List<Date> = [] }

fn Given.add(edit self, batch: Batch) {
  claim every lot: Text { @lots.has(lot) == ((old @lots).has(lot) or batch.lot == lot) }
  claim every date: Date {
    @dates.has(date) == ((old @dates).has(date) or batch.expiry == date)
  }

  if batch.lot is some(lot) { @lots.push(lot) }
  if batch.expiry is some(date) { @dates.push(date) }
}

// It has the pack's own from the scans that are `done`, and its labels' from all the scans.
spec fn Given.is_all_of(
  self,
  manifest: Manifest,
  done: [Scan],
  scans: [Scan],
  serial: Code,
) -> Bool {
  (every lot: Text {
    @lots.has(lot)
      == (rules.has_own_lot(manifest, done, serial, lot)
        or rules.takes_lot(manifest, scans, serial, lot))
  })
    and every date: Date {
      @dates.has(date)
        == (rules.has_own_date(manifest, done, serial, date)
          or rules.takes_date(manifest, scans, serial, date))
    }
}

// There's an entry for each pack that was declared or scanned, with its lots and dates.
spec fn are_gathered(
  packs: Map<Code, Given>,
  manifest: Manifest,
  done: [Scan],
  scans: [Scan],
) -> Bool {
  (every serial: Code {
    packs.has(serial) == (manifest.case_of.has(serial) or rules.was_scanned(done, serial))
  }) and every serial, given in packs { given.is_all_of(manifest, done, scans, serial) }
}

fn gather(manifest: Manifest, scans: [Scan]) -> Map<Code, Given> {
  claim are_gathered(result, manifest, scans, scans)

  on_labels = labels.gather(manifest, scans)
  var packs = Map<Code, Given>()
  for serial, case in manifest.case_of {
    var given = Given {
      lots: on_labels.lots_for(manifest, case),
      dates: on_labels.dates_for(manifest, case),
    }

    if manifest.pack_batches.get(serial) is some(batch) { given.add(batch) }
    packs[serial] = given
  }

  for at, scan in scans {
    invariant are_gathered(packs, manifest, scans[..at], scans)

    :pack(pack, _) = scan else continue
    packs.get_or_insert(pack.name, Given {}).add(pack.batch)
  }

  packs
}

fn Given.disagrees(self) -> Bool {
  @lots.any(lot => lot != @lots[0]) or @dates.any(date => date != @dates[0])
}

fn Given.to_mismatch(self, serial: Code) -> Mismatch {
  claim result.serial == serial and result.is_in_order()
  claim every lot: Text { result.lots.has(lot) == @lots.has(lot) }
  claim every date: Date { result.dates.has(date) == @dates.has(date) }

  var lots = @lots.sorted(), dates = @dates.sorted()
  lots.dedup()
  dates.dedup()
  Mismatch { serial, lots, dates }
}

fn serials_where(packs: Map<Code, Given>, wanted: fn(Given) -> Bool) -> List<Code> {
  claim every serial: Code {
    result.has(serial) == (packs.get(serial) is some(given) and wanted(given))
  }

  claim result.strictly_sorted((one, other) => one < other)

  var serials = List<Code>()
  for serial, given in packs {
    invariant serials.all_distinct(done => done)
    invariant every code: Code {
      serials.has(code) == (not _rest.has(code) and packs.get(code) is some(its) and wanted(its))
    }

    if wanted(given) { serials.push(serial) }
  }

  serials.sort()
  serials
}

spec fn Mismatch.is_in_order(self) -> Bool {
  @lots.strictly_sorted((one, other) => one < other)
    and @dates.strictly_sorted((one, other) => one < other)
}

// It has each of its pack's lots and dates once, and no other.
spec fn Mismatch.is_complete(self, manifest: Manifest, scans: [Scan]) -> Bool {
  (every lot: Text {
    @lots.has(lot) == rules.has_lot(manifest, scans, @serial, lot)
  })
    and (every date: Date {
      @dates.has(date) == rules.has_date(manifest, scans, @serial, date)
    })
    and @is_in_order()
}

pub spec fn are_the_mismatches(list: [Mismatch], manifest: Manifest, scans: [Scan]) -> Bool {
  (every serial: Code {
    list.any(found => found.serial == serial) == rules.is_mismatch(manifest, scans, serial)
  })
    and (every found in list { found.is_complete(manifest, scans) })
    and list.strictly_sorted((one, other) => one.serial < other.serial)
}

fn Given.is_short_dated(self, good_until: Date) -> Bool {
  @dates.is_empty() or @dates.any(date => date < good_until)
}

fn Given.to_short_dated(self, serial: Code, manifest: Manifest) -> ShortDated {
  claim result.serial == serial and result.declared_in == manifest.case_of.get(serial)
  claim if result.date is some(earliest) { @dates.has(earliest) }
  claim every date in @dates { result.date is some(earliest) and earliest <= date }

  ShortDated { serial, declared_in: manifest.case_of.get(serial), date: @dates.min() }
}

// It has its pack's declared case and earliest date, where there are any.
spec fn ShortDated.is_complete(self, manifest: Manifest, scans: [Scan]) -> Bool {
  @declared_in == manifest.case_of.get(@serial)
    and (if @date is some(earliest) { rules.has_date(manifest, scans, @serial, earliest) })
    and every date: Date {
      if rules.has_date(manifest, scans, @serial, date) {
        @date is some(earliest) and earliest <= date
      }
    }
}

pub spec fn are_the_short_dated(
  list: [ShortDated],
  manifest: Manifest,
  scans: [Scan],
  good_until: Date?,
) -> Bool {
  (every serial: Code {
    list.any(found => found.serial == serial)
      == rules.is_short_dated(manifest, scans, good_until, serial)
  })
    and (every found in list { found.is_complete(manifest, scans) })
    and list.strictly_sorted((one, other) => one.serial < other.serial)
}

pub data Findings { mismatches: List<Mismatch>, short_dated: List<ShortDated> }

// Without a day to reach, no pack is short-dated.
pub fn check(manifest: Manifest, scans: [Scan], good_until: Date?) -> Findings {
  claim are_the_mismatches(result.mismatches, manifest, scans)
  claim are_the_short_dated(result.short_dated, manifest, scans, good_until)

  packs = gather(manifest, scans)

  // Without this, the proof needs a much longer search.
  prove every serial, given in packs {
    given.disagrees() == rules.is_mismatch(manifest, scans, serial)
  }

  mismatches = serials_where(packs, given => given.disagrees())
    .map(serial => packs[serial].to_mismatch(serial))
  day = good_until else return Findings { mismatches, short_dated: [] }
  prove every serial, given in packs {
    given.is_short_dated(day) == rules.is_short_dated(manifest, scans, day, serial)
  } by {
    prove if given.dates.first() is some(date) { rules.has_date(manifest, scans, serial, date) }
  }

  short_dated = serials_where(packs, given => given.is_short_dated(day))
    .map(serial => packs[serial].to_short_dated(serial, manifest))

  Findings { mismatches, short_dated }
}

// The claims on `check` leave room for just one answer, whatever the order of the scans.
pub proof fn same_mismatches(
  one: [Mismatch],
  other: [Mismatch],
  manifest: Manifest,
  scans: [Scan],
  others: [Scan],
) {
  require every scan in scans { others.has(scan) }
  require every scan in others { scans.has(scan) }
  require are_the_mismatches(one, manifest, scans), are_the_mismatches(other, manifest, others)
  claim identical(one, other)

  rules.same_batches_are_given(manifest, scans, others)
  prove every a in one {
    every b in other {
      if a.serial == b.serial { identical(a, b) }
    }
  } by {
    if a.serial == b.serial {
      same_members_sorted(a.lots, b.lots, (x, y) => x < y)
      same_members_sorted(a.dates, b.dates, (x, y) => x < y)
    }
  }

  same_members_sorted(one, other, (a, b) => a.serial < b.serial)
}

pub proof fn same_short_dated(
  one: [ShortDated],
  other: [ShortDated],
  manifest: Manifest,
  scans: [Scan],
  others: [Scan],
  good_until: Date?,
) {
  require every scan in scans { others.has(scan) }
  require every scan in others { scans.has(scan) }
  require are_the_short_dated(one, manifest, scans, good_until)
  require are_the_short_dated(other, manifest, others, good_until)
  claim identical(one, other)

  rules.same_batches_are_given(manifest, scans, others)

  same_members_sorted(one, other, (a, b) => a.serial < b.serial)
}

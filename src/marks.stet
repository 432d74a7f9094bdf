// Collects the lots and dates on a delivery's barcodes, and says which of them each pack has.
import time { Date }
import ./codes { Batch, Code }
import ./manifests { Manifest }
import ./rules { Mark }
import ./scans { Scan }

// The lots and dates from any number of barcodes. There may be repeats until `tidy`, since
// searching for them would be slow where there are many lots.
pub data Marks { lots: List<Text> = [], dates: List<Date> = [] }

pub spec fn Marks.has(self, mark: Mark) -> Bool {
  match mark {
    :lot(lot) => @lots.has(lot)
    :date(date) => @dates.has(date)
  }
}

fn Marks.add(edit self, batch: Batch) {
  claim every mark: Mark {
    @has(mark) == ((old self).has(mark) or rules.shows(batch, mark))
  }

  // Nearly every repeat is of the one before, which is quick to check.
  if batch.lot is some(lot) and @lots.last() != lot { @lots.push(lot) }
  if batch.expiry is some(date) and @dates.last() != date { @dates.push(date) }
}

fn Marks.add_all(edit self, other: Marks) {
  claim every mark: Mark { @has(mark) == ((old self).has(mark) or other.has(mark)) }

  @lots.extend(other.lots)
  @dates.extend(other.dates)
}

// Sorts both lists, and drops their repeats.
pub fn Marks.tidy(edit self) {
  claim every lot: Text { @lots.has(lot) == (old @lots).has(lot) }
  claim every date: Date { @dates.has(date) == (old @dates).has(date) }
  claim @lots.strictly_sorted((one, other) => one < other)
  claim @dates.strictly_sorted((one, other) => one < other)

  @lots.sort()
  @lots.dedup()
  @dates.sort()
  @dates.dedup()
}

// Only codes with a lot or a date have an entry. Packs and labels are kept apart, since an
// undeclared code may be scanned as both.
pub type Ledger {
  pub readonly scanned_packs: Map<Code, Marks> = Map(),
  labels: Map<Code, Marks> = Map(),  // from the manifest and the scans
}

spec fn holds(by_code: Map<Code, Marks>, code: Code, mark: Mark) -> Bool {
  by_code.get(code) is some(marks) and marks.has(mark)
}

fn record(edit by_code: Map<Code, Marks>, name: Code, batch: Batch) {
  claim every code: Code {
    every mark: Mark {
      holds(by_code, code, mark)
        == (holds(old by_code, code, mark) or (code == name and rules.shows(batch, mark)))
    }
  }

  if batch != (Batch {}) { by_code.get_or_insert(name, Marks {}).add(batch) }
}

pub spec fn Ledger.sums_up(self, manifest: Manifest, scans: [Scan]) -> Bool {
  every code: Code {
    every mark: Mark {
      holds(@scanned_packs, code, mark) == rules.was_scanned_with(scans, code, mark)
        and holds(@labels, code, mark) == rules.label_shows(manifest, scans, code, mark)
    }
  }
}

pub fn gather(manifest: Manifest, scans: [Scan]) -> Ledger {
  claim result.sums_up(manifest, scans)

  var ledger = Ledger {}
  for label, batch in manifest.label_batches {
    invariant ledger.scanned_packs.is_empty()
    invariant every done: Code {
      every mark: Mark {
        holds(ledger.labels, done, mark)
          == (not _rest.has(done) and rules.label_shows(manifest, [], done, mark))
      }
    }

    record(edit ledger.labels, label, batch)
  }

  for at, scan in scans {
    invariant ledger.sums_up(manifest, scans[..at])

    match scan {
      :container(label, _, _) => record(edit ledger.labels, label.name, label.batch)
      :pack(pack, _) => record(edit ledger.scanned_packs, pack.name, pack.batch)
    }

    if scan is :container(_, _, some(place)) | :pack(_, some(place)) {
      record(edit ledger.labels, place.name, place.batch)
    }
  }

  // A label is scanned again with each pack that's found in it, and each of its packs gets a copy
  // of its marks. So the repeats have to go first.
  for _, edit marks in ledger.labels { marks.tidy() }
  ledger
}

// Returns what the packs that are declared in a case take from its label and its pallet's.
pub fn Ledger.from_labels(self, manifest: Manifest, declared_in: Code?) -> Marks {
  claim every scans: List<Scan> {
    every serial: Code {
      if @sums_up(manifest, scans) and declared_in == manifest.case_of.get(serial) {
        every mark: Mark {
          result.has(mark) == rules.takes_from_label(manifest, scans, serial, mark)
        }
      }
    }
  }

  var marks = Marks {}
  case = declared_in else return marks
  if @labels.get(case) is some(on_case) { marks.add_all(on_case) }
  if manifest.cases[case].pallet is some(pallet) and @labels.get(pallet) is some(on_pallet) {
    marks.add_all(on_pallet)
  }

  marks
}

pub spec fn Marks.are_all_of(self, manifest: Manifest, scans: [Scan], serial: Code) -> Bool {
  (every lot: Text {
    @lots.has(lot) == rules.has_mark(manifest, scans, serial, :lot(lot))
  })
    and every date: Date {
      @dates.has(date) == rules.has_mark(manifest, scans, serial, :date(date))
    }
}

// Returns all of a pack's lots and dates, its own and its labels'. The caller already has the
// pack's case, and looking it up again would be slow in a large delivery.
pub fn Ledger.of_pack(self, manifest: Manifest, serial: Code, declared_in: Code?) -> Marks {
  proved require declared_in == manifest.case_of.get(serial)
  claim every scans: List<Scan> {
    if @sums_up(manifest, scans) { result.are_all_of(manifest, scans, serial) }
  }

  var marks = @from_labels(manifest, declared_in)
  if @scanned_packs.get(serial) is some(scanned) { marks.add_all(scanned) }
  if manifest.pack_batches.get(serial) is some(declared) { marks.add(declared) }
  marks
}

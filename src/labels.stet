// Collects the lots and dates on the labels of cases and pallets. Each counts as given to every
// pack that's declared in or on that container.
import time { Date }
import ./codes { Batch, Code }
import ./manifests { Manifest }
import ./rules
import ./scans { Scan }

// These are sets, since a label is scanned again with every pack that's found in it.
type Marks { lots: Set<Text> = Set(), dates: Set<Date> = Set() }

pub type Labels { marks: Map<Code, Marks> = Map() }

spec fn Labels.has_lot(self, label: Code, lot: Text) -> Bool {
  @marks.get(label) is some(marks) and marks.lots.has(lot)
}

spec fn Labels.has_date(self, label: Code, date: Date) -> Bool {
  @marks.get(label) is some(marks) and marks.dates.has(date)
}

fn Labels.add(edit self, label: Code, batch: Batch) {
  claim every name: Code {
    every lot: Text {
      @has_lot(name, lot) == ((old self).has_lot(name, lot) or (name == label and batch.lot == lot))
    }
  }

  claim every name: Code {
    every date: Date {
      @has_date(name, date)
        == ((old self).has_date(name, date) or (name == label and batch.expiry == date))
    }
  }

  if batch.lot is some(lot) { @marks.get_or_insert(label, Marks {}).lots.add(lot) }
  if batch.expiry is some(date) { @marks.get_or_insert(label, Marks {}).dates.add(date) }
}

pub spec fn Labels.are_all_of(self, manifest: Manifest, scans: [Scan]) -> Bool {
  (every label: Code {
    every lot: Text {
      @has_lot(label, lot) == rules.label_has_lot(manifest, scans, label, lot)
    }
  })
    and every label: Code {
      every date: Date {
        @has_date(label, date) == rules.label_has_date(manifest, scans, label, date)
      }
    }
}

pub fn gather(manifest: Manifest, scans: [Scan]) -> Labels {
  claim result.are_all_of(manifest, scans)

  var labels = Labels {}
  for label, batch in manifest.label_batches {
    invariant every done: Code {
      every lot: Text {
        labels.has_lot(done, lot)
          == (not _rest.has(done) and manifest.label_batches.get(done)?.lot == lot)
      }
    }

    invariant every done: Code {
      every date: Date {
        labels.has_date(done, date)
          == (not _rest.has(done) and manifest.label_batches.get(done)?.expiry == date)
      }
    }

    labels.add(label, batch)
  }

  for at, scan in scans {
    invariant labels.are_all_of(manifest, scans[..at])

    match scan {
      :container(label, _, found_in) => {
        labels.add(label.name, label.batch)
        if found_in is some(pallet) { labels.add(pallet.name, pallet.batch) }
      }
      :pack(_, found_in) => if found_in is some(label) { labels.add(label.name, label.batch) }
    }
  }

  labels
}

// This and the next return what a declared case's packs take from its label and its pallet's.
pub fn Labels.lots_for(self, manifest: Manifest, case: Code) -> List<Text> {
  claim every scans: List<Scan> {
    if @are_all_of(manifest, scans) {
      every lot: Text {
        result.has(lot) == rules.gives_lot(manifest, scans, case, lot)
      }
    }
  }

  var lots = @marks.get(case)?.lots.keys() else []
  if manifest.cases[case].pallet is some(pallet) and @marks.get(pallet) is some(marks) {
    lots.append(marks.lots.keys())
  }

  lots
}

pub fn Labels.dates_for(self, manifest: Manifest, case: Code) -> List<Date> {
  claim every scans: List<Scan> {
    if @are_all_of(manifest, scans) {
      every date: Date {
        result.has(date) == rules.gives_date(manifest, scans, case, date)
      }
    }
  }

  var dates = @marks.get(case)?.dates.keys() else []
  if manifest.cases[case].pallet is some(pallet) and @marks.get(pallet) is some(marks) {
    dates.append(marks.dates.keys())
  }

  dates
}

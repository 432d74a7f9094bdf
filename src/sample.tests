// A small delivery for tests. Each pack is named for its case.
import ./barcodes { Batch }
import ./codes { Code }
import ./manifests { Manifest }
import ./scans { Scan }

pub const listing = """
  \{
    "pallets": [
      \{"label": "P", "cases": [
        \{"label": "A", "packs": ["a1", "a2"]},
        \{"label": "B", "packs": ["b1", "b2", "b3"]}
      ]},
      \{"label": "Q", "cases": [\{"label": "C", "packs": ["c1", "c2"]}]}
    ],
    "cases": [\{"label": "D", "packs": ["d1"]}]
  }
  """

pub fn manifest() -> Manifest { manifests.parse(listing) }

// A scan of a pack that gives no lot or date.
pub fn pack(serial: Code, found_in: Code?) -> Scan { :pack(serial, found_in, Batch {}) }

// Scans of a label that don't say where it was found.
pub fn sealed(label: Code) -> Scan { :sealed(label, none) }
pub fn opened(label: Code) -> Scan { :opened(label, none) }

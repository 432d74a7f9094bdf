// A small delivery for tests. Each pack is named for its case.
import ./codes { Code, Label, Pack }
import ./manifests { Manifest }
import ./scans { Scan }

pub const listing = """
  \{
    "pallets": [
      \{"label": "P", "cases": [
        \{"label": "A", "packs": ["a1", "a2"]},
        \{"label": "B", "packs": ["b1", "b2", "b3"]}
      ]},
      \{"label": "Q", "cases": [\{"label": "C", "packs": ["c1", "c2"]}]}
    ],
    "cases": [\{"label": "D", "packs": ["d1"]}]
  }
  """

// The first line of a scan file.
pub const header = "scan,code,found_in\n"

pub fn manifest() -> Manifest { manifests.parse(listing) }

fn place(found_in: Code?) -> Label? { Label { name: try found_in } }

// These scans give no lot or date.
pub fn pack(name: Code, found_in: Code?) -> Scan { :pack(Pack { name }, place(found_in)) }

pub fn sealed(name: Code, found_in: Code? = none) -> Scan {
  :container(Label { name }, :sealed, place(found_in))
}

pub fn opened(name: Code, found_in: Code? = none) -> Scan {
  :container(Label { name }, :opened, place(found_in))
}

// The manifests that several subjects share.

pub const one_pack = `{"cases": [{"label": "C1", "packs": ["S11"]}]}`

pub const six_packs = `{"pallets": [{"label": "P1", "cases": [`
  + `{"label": "C1", "packs": ["S11", "S12"]}, {"label": "C2", "packs": ["S21", "S22"]}]}],`
  + `"cases": [{"label": "C5", "packs": ["S51", "S52"]}]}`

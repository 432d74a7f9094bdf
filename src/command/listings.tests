// The manifests that several subjects share.

pub const one_pack = `{"cases": [{"label": "C1", "packs": ["S11"]}]}`

pub const six_packs = `{"pallets": [{"label": "P1", "cases": [`
  + `{"label": "C1", "packs": ["S11", "S12"]}, {"label": "C2", "packs": ["S21", "S22"]}]}],`
  + `"cases": [{"label": "C5", "packs": ["S51", "S52"]}]}`

// In barcodes. No label has a lot or a date, and the earliest date is A2's, 2027-05-31.
pub const five_packs = `{"pallets": [{"label": "(00)350123450000000016", "cases": [`
  + `{"label": "(00)050123450000000015", "packs": [`
  + `"(01)05012345678900(21)A1(10)L7(17)270700", "(01)05012345678900(17)270531(10)L6(21)A2"]},`
  + `{"label": "00050123450000000022", "packs": [`
  + `"(01)04006381333931(21)A1(17)280200", "010400638133393121a1\u001d17270630"]}]}],`
  + `"cases": [{"label": "(01)15012345678907(21)K1", "packs": [`
  + `"(01)05012345678900(21)A5(17)280131"]}]}`

// These rows settle `five_packs`.
pub const all_sealed: List<Str> = [
  "sealed,]C100350123450000000016,",
  "sealed,]C1011501234567890721K1,",
]

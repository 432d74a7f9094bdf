// How the codes in a delivery's files are written. Nothing past the readers sees a spelling.
import ./barcodes { Flaw }
import ./codes { Code, Label, Pack }

// A plain code is its own name, and gives no lot or date.
pub type Notation = plain | gs1

pub data BadBarcode { code: Code, flaw: Flaw }

pub fn BadBarcode.message(self) -> Text { "the barcode {@code} {@flaw.message()}" }

pub fn Notation.read_pack(self, take code: Code) -> Pack {
  if self == :plain { return Pack { name: code } }
  barcodes.parse_pack(code) catch flaw { fail BadBarcode { code, flaw } }
}

pub fn Notation.read_label(self, take code: Code) -> Label {
  if self == :plain { return Label { name: code } }
  barcodes.parse_label(code) catch flaw { fail BadBarcode { code, flaw } }
}

// What a cell or a JSON string stands for. It's none if that's blank or invalid.
pub spec fn Notation.pack_in(self, written: Str) -> Pack? {
  code = try codes.parse(written)
  if self == :plain { return Pack { name: code } }
  if barcodes.parse_pack(code) returns pack { pack } else { none }
}

pub spec fn Notation.label_in(self, written: Str) -> Label? {
  code = try codes.parse(written)
  if self == :plain { return Label { name: code } }
  if barcodes.parse_label(code) returns label { label } else { none }
}

// Lemmas for the loop in `split_fields`.
part of barcodes

// Unlike a List, this has no limit on its size.
spec data Later { fields: List<Field> }

// Whatever fields `rest` has, the whole text has the same ones after `fields`.
spec fn reads_only_what_is_written(text: [u8], fields: [Field], rest: [u8], style: Style) -> Bool {
  every later: Later {
    if is_written(rest, later.fields, style) { is_written(text, fields + later.fields, style) }
  }
}

proof fn ends_with(text: [u8], fields: [Field], rest: [u8], style: Style, later: Later) {
  require reads_only_what_is_written(text, fields, rest, style)
  claim if is_written(rest, later.fields, style) { is_written(text, fields + later.fields, style) }
}

proof fn nothing_is_left(text: [u8], fields: [Field], style: Style) {
  require reads_only_what_is_written(text, fields, [], style)
  claim is_written(text, fields, style)
}

proof fn one_more_field(
  text: [u8],
  fields: [Field],
  rest: [u8],
  field: Field,
  after: [u8],
  style: Style,
) {
  require reads_only_what_is_written(text, fields, rest, style)
  require after_field(rest, field, style) == after
  claim reads_only_what_is_written(text, fields + [field], after, style)

  prove every later: Later {
    if is_written(after, later.fields, style) {
      is_written(text, fields + [field] + later.fields, style)
    }
  } by {
    ends_with(text, fields, rest, style, Later { fields: [field] + later.fields })
    prove ([field] + later.fields)[1..] == later.fields
    prove is_written(rest, [field] + later.fields, style)
  }
}

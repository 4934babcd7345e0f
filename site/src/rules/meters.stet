// Reads and writes a length as meters, to a tenth. Everywhere else, it's a whole number of
// decimeters.

type Meters = Decimal(1)

// The page's sentences have a true minus sign, and a word processor may make that an en dash.
const minus_sign = "−"
const en_dash = "–"

pub fn for_field(decimeters: Int) -> Text { "{Meters.units(decimeters)}" }

pub fn for_sentence(decimeters: Int) -> Text { for_field(decimeters).replace("-", minus_sign) }

// Nothing is rounded or skipped, so this is none unless the whole text is a number in tenths. A
// comma is a decimal point only for someone whose language writes it so, which is only asked if
// there is one.
pub fn read(text: Str, writes_comma: fn() -> Bool) -> Int? {
  var plain = text.trim().replace(minus_sign, "-").replace(en_dash, "-")
  if plain.has(',') and writes_comma() { plain = plain.replace(",", ".") }
  Meters.read(plain)?.units
}

// A field's text, moved by so many decimeters. An empty field counts as zero, and this is none for
// any other that can't be read.
pub fn nudged(text: Str, step: Int, writes_comma: fn() -> Bool) -> Text? {
  present = if text.is_blank() { 0 } else { try read(text, writes_comma) }
  for_field(try present.checked_add(step))
}

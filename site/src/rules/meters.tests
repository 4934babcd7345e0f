type Digit = Int where 0 <= it <= 9

fn in_english(text: Str) -> Int? { read(text, () => false) }

test "text is read as just the number that it spells, or not at all" (
  whole: u16,
  tenths: Digit,
  hundredths: Digit,
) {
  (sign, factor) = each(("", 1), ("+", 1), ("-", -1), ("−", -1), ("–", -1))
  spelled = factor * (10 * Int(whole) + tenths)
  expect in_english(" {sign}{whole}.{tenths} ") == spelled
  expect in_english("{sign}{whole}.{tenths}{hundredths}")
    == if hundredths == 0 { some(spelled) } else { none }
  expect in_english("{whole}.{tenths}−") is none and in_english("−–{whole}") is none
}

test "whatever the page writes is read back as the same length" (decimeters: i32) {
  expect in_english(for_field(decimeters)) == Int(decimeters)
  expect in_english(for_sentence(decimeters)) == Int(decimeters)
}

test "a comma is only a decimal point in a language that writes one" {
  expect read("−9,8", () => true) == -98 and read("−9.8", () => true) == -98
  expect in_english("−9,8") is none
}

// Nouns with each ending that English spelling treats differently, and some that are nearly alike.
const nouns: List<Text> = [
  "apple", "plum", "plume", "pea", "pear", "pine", "pin", "cane", "can", "bee", "ewe", "olive",
  "rose", "roe", "anise", "cheese", "iris", "crocus", "grass", "watercress", "peach", "quiche",
  "squash", "phlox", "maize", "tomato", "sloe", "kiwi", "emu", "cherry", "daisy", "turkey",
]

fn plural_of(noun: Str) -> Text {
  if ["s", "x", "ch", "sh", "o"].any(ending => noun.ends_with(ending)) {
    "{noun}es"
  } else if noun.strip_suffix("y") is some(start) and not start.ends_with("e") {
    "{start}ies"
  } else {
    "{noun}s"
  }
}

test "two names are one crop just when they're the same noun, in the singular or the plural" {
  (noun, other) = (nouns[each(0..nouns.size)], nouns[each(0..nouns.size)])
  expect (stem(noun) == stem(other)) == (noun == other)
  expect (stem(noun) == stem(plural_of(other))) == (noun == other)
}

test "every kind of space is tidied alike" {
  for code in 0..=0x3000 {
    space = Char.of(code) else panic("these are all characters")
    if space.is_space() {
      expect tidy("{space}Sweet{space}{space}corn{space}") == "Sweet corn"
    }
  }
}

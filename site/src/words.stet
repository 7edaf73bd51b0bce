// Small pieces of English that several parts of the page need.

pub fn dollars(amount: Int) -> Text { "${amount.with_commas()}" }

// Gives "a", "a and b" or "a, b and c".
pub fn series(names: [Text]) -> Text {
  last = names.last() else return ""
  if names.size == 1 { last } else { "{names[..names.size - 1].join(", ")} and {last}" }
}

// Drops the capital from "Sweet cider", but leaves "Northern Spy apples" alone.
pub fn mid_sentence(name: Str) -> Text {
  capitals = name.bytes.count(byte => byte is 'A'..='Z')
  if capitals == 1 and name[0] is 'A'..='Z' { name.lower_ascii() } else { name }
}

expect mid_sentence("Sweet cider") == "sweet cider"
expect mid_sentence("Northern Spy apples") == "Northern Spy apples"
expect dollars(14_000) == "$14,000"
expect series(["figs", "jam", "pie"]) == "figs, jam and pie"

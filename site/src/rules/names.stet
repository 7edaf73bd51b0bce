// Decides when two names that someone typed mean the same thing.
import unicode

// Returns the name with single spaces between its words, and none around them.
pub fn tidy(typed: Str) -> Text { unicode.words(typed).join(" ") }

// Phones type a curly apostrophe where keyboards type a straight one.
pub fn key(name: Str) -> Text { unicode.name_key(tidy(name)).replace("’", "'") }

// Like `key`, but a regular English plural also matches its singular. Otherwise cider from "apple"
// would miss what the grower has said about "apples".
pub fn stem(name: Str) -> Text {
  whole = key(name)
  singular = whole.strip_suffix("s") else whole
  for (ending, root) in roots {
    if singular.strip_suffix(ending) is some(start) { return "{start}{root}" }
  }

  singular
}

// The endings that differ between a singular and its plural once both have lost a last s, and what
// they have in common. So "irise" meets "iri", and "cherrie" meets "cherry".
const roots: List<(Text, Text)> = [
  ("sse", "s"), ("use", "u"), ("ise", "i"), ("che", "ch"), ("she", "sh"), ("xe", "x"), ("ze", "z"),
  ("oe", "o"), ("ie", "i"), ("y", "i"),
]

expect tidy("  Dunmore   Farm ") == "Dunmore Farm"
expect key("Kessler’s  MILL") == key("kessler's mill")
expect stem("Apples") == stem("apple")
expect stem("peaches") == stem("Peach")
expect stem("sour cherries") == stem("Sour cherry")
expect stem("pears") != stem("peas")

// Reads a whole number as it's typed, with or without its unit.
import ../rules/names

pub fn read_dollars(typed: Str) -> Int? {
  text = typed.trim()
  read_number(text.strip_prefix("$") else text)
}

pub fn read_percent(typed: Str) -> Int? { read_before_unit(typed, ["%"]) }

pub fn read_miles(typed: Str) -> Int? { read_before_unit(typed, ["miles", "mile"]) }

fn read_before_unit(typed: Str, spellings: [Str]) -> Int? {
  text = names.tidy(typed)
  for unit in spellings {
    if text.strip_suffix(unit) is some(figure) { return read_number(figure.trim()) }
  }

  read_number(text)
}

// Reads "1500" or "1,500". A comma anywhere else may be a decimal mark, so it's refused.
fn read_number(figure: Str) -> Int? {
  number = try figure.replace(",", "").to_int()
  if figure.has(',') and figure != number.with_commas() { return none }
  number
}

expect read_percent(" 25 %") == 25
expect read_percent("2.5") is none
expect read_percent("2,5") is none

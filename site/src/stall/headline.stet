// Reports the state of the stall as a newspaper would.
import ../rules/market
import ../rules/review { Item }
import ../rules/shares { Shares }
import ../words { dollars }

// The most pressing thing comes first, so good news is only given when nothing else is left.
pub fn headline(items: [Item], shares: Shares) -> Text {
  barred = items.count(item => item.standing == :barred)
  open = items.count(item => item.standing == :unfinished)
  if items.is_empty() {
    "An empty stall, so far"
  } else if shares.resale() == :over {
    "Too much of this stall is bought in"
  } else if barred > 0 {
    "{barred.with_noun("product", "products")} can't be sold here"
  } else if open > 0 {
    "{open.with_noun("trail is", "trails are")} still to be followed"
  } else {
    "Every crate is traced and approved"
  }
}

pub fn summary(shares: Shares) -> Text {
  if shares.total() == 0 {
    return "Each product that's listed puts a crate on the table."
  }

  so_far = "Resale is {dollars(shares.bought)} of {dollars(shares.total())} in expected sales"
  limit = "the {market.resale_limit}% limit"
  match shares.resale() {
    :over => "{so_far}. Dropping {dollars(shares.resale_to_drop())} of it would meet {limit}."
    :unsettled => "{so_far}, but {dollars(shares.untraced)} that isn't traced could break {limit}."
    :within => "{so_far}, which is within {limit}."
  }
}

// The market's ruling on each product, and on the stall as a whole.
import ./application { Application, Product }
import ./questions { Blank }
import ./shares { Origin, Resale, Shares, is_allowed }
import ./tracing { Outcome, outcome_of }
import ./trail { Trail }

pub table Standing | label: Str {
  approved         | "Approved"
  unfinished       | "Unfinished"
  waiting          | "On hold"
  over_limit       | "Over the limit"
  barred           | "Not allowed"
}

// `bought` is how many of its dollars are resale, and the rest count under `origin`. That's only
// :bought if there is no rest.
pub data Item { product: Product, trail: Trail, bought: Size, origin: Origin, standing: Standing }

pub data Review { items: List<Item>, shares: Shares }

pub fn Item.is_partly_bought(self) -> Bool { 0 < @bought < @product.sales }

pub fn review(application: Application) -> Review {
  // Each product is ruled on once, by its own trail.
  claim result.items.size == application.products.size
  claim every i, item in result.items {
    item.product == application.products[i]
      and item.trail == application.trail(item.product.id)
      and item.bought == outcome_of(item.trail).dollars_bought(item.product.sales)
  }

  // Each product counts once in the shares: its bought dollars as resale, and the rest under its
  // origin.
  claim result.shares.total() == application.products.sum(product => product.sales)
  claim every origin: Origin {
    result.shares.dollars(origin) == result.items.sum(item => item.dollars(origin))
  }

  // An unfinished trail is never approved, and is never credited to the grower.
  claim every item in result.items {
    if item.trail.next is :ask(_) { item.standing == :unfinished and item.origin == :untraced }
  }

  // Nothing is approved that could break the limit, however the unfinished trails turn out.
  spec has_room = is_allowed(result.shares.bought + result.shares.untraced, result.shares.total())
  claim every item in result.items {
    (item.standing == :approved)
      == (item.trail.next == :end(:own)
        or (item.trail.next is :end(:nearby | :own_in_pool) and has_room))
  }

  // Whatever breaks a rule is marked with that rule, and nothing else is.
  spec is_over = not is_allowed(result.shares.bought, result.shares.total())
  claim every item in result.items {
    (item.standing == :barred)
        == (item.trail.next is :end(:too_far | :untraceable | :unlisted_pool))
      and (item.standing == :over_limit)
        == (item.trail.next is :end(:nearby | :own_in_pool) and is_over)
      and (item.standing == :unfinished) == (item.trail.next is :ask(_))
  }

  totals = add_up(application)
  resale = totals.resale()
  items =
    application.products.map(product => rule_on(product, application.trail(product.id), resale))
  Review { items, shares: totals }
}

spec fn Item.dollars(self, origin: Origin) -> Int {
  (if origin == :bought { @bought } else { 0 })
    + (if origin == @origin { @product.sales - @bought } else { 0 })
}

fn rule_on(product: Product, trail: Trail, resale: Resale) -> Item {
  (bought, origin) = divide(product, trail)
  Item { product, trail, bought, origin, standing: standing_of(outcome_of(trail), resale) }
}

// Returns the dollars that are bought, and the origin of the rest.
fn divide(product: Product, trail: Trail) -> (Size, Origin) {
  outcome = outcome_of(trail)
  bought = outcome.dollars_bought(product.sales)
  if outcome == :unfinished { return (bought, :untraced) }
  if bought == product.sales { return (bought, :bought) }
  (bought, if trail.steps.first()?.answer == :choice(:made) { :made } else { :grown })
}

table standing_of(outcome: Outcome, resale: Resale) -> Standing {
  :barred     | _          => :barred
  :unfinished | _          => :unfinished
  :traced(0)  | _          => :approved
  :traced(_)  | :within    => :approved
  :traced(_)  | :unsettled => :waiting
  :traced(_)  | :over      => :over_limit
}

fn add_up(application: Application) -> Shares {
  var totals = Shares {}
  for product in application.products {
    (bought, origin) = divide(product, application.trail(product.id))
    totals.add(:bought, bought)
    totals.add(origin, product.sales - bought)
  }

  totals
}

// An answer that no listed product's trail reaches makes no difference to any ruling or share.
pub proof fn only_current_answers_count(one: Application, other: Application) {
  require one.products == other.products

  // These leave out only an application that's too large to work out.
  require review(one) returns _ and review(other) returns _
  require every product in one.products {
    one.trail(product.id) returns _ and other.trail(product.id) returns _
  }

  require every product in one.products {
    every blank: Blank {
      if one.trail(product.id).reaches(blank) { other.answers.get(blank) == one.answers.get(blank) }
    }
  }

  claim review(one) == review(other)

  prove every product in one.products { other.trail(product.id) == one.trail(product.id) } by {
    trail.only_its_own_answers_count(one.answers, other.answers, product.id)
  }
}

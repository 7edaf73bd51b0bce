// The market's ruling on each product, and on the stall as a whole.
import ./application { Application, Product }
import ./leads { Lead }
import ./questions { Blank }
import ./shares { Origin, Resale, Shares, is_allowed }
import ./trail { Trail }

pub table Standing | label: Str {
  approved         | "Approved"
  unfinished       | "Unfinished"
  waiting          | "On hold"
  over_limit       | "Over the limit"
  barred           | "Not allowed"
}

pub data Item { product: Product, trail: Trail, origin: Origin, standing: Standing }
pub data Review { items: List<Item>, shares: Shares }

pub fn review(application: Application) -> Review {
  // Each product is ruled on once, by its own trail.
  claim result.items.size == application.products.size
  claim every i, item in result.items {
    item.product == application.products[i]
      and item.trail == application.trail(item.product.id)
      and item.origin == origin_of(item.trail)
  }

  // Each product counts once in the shares, under its own origin.
  claim result.shares.total() == application.products.sum(product => product.sales)
  claim every origin: Origin {
    result.shares.dollars(origin) == sales_from(application, application.products, origin)
  }

  // An unfinished trail is never approved, and is never credited to the grower.
  claim every item in result.items {
    if item.trail.next is :ask(_) { item.standing == :unfinished and item.origin == :untraced }
  }

  // Nothing is approved that could break the limit, however the unfinished trails turn out.
  spec has_room = is_allowed(result.shares.bought + result.shares.untraced, result.shares.total())
  claim every item in result.items {
    (item.standing == :approved)
      == (item.trail.next == :end(:own)
        or (item.trail.next is :end(:nearby | :own_in_pool) and has_room))
  }

  // Whatever breaks a rule is marked with that rule, and nothing else is.
  spec is_over = not is_allowed(result.shares.bought, result.shares.total())
  claim every item in result.items {
    (item.standing == :barred)
        == (item.trail.next is :end(:too_far | :untraceable | :unlisted_pool))
      and (item.standing == :over_limit)
        == (item.trail.next is :end(:nearby | :own_in_pool) and is_over)
      and (item.standing == :unfinished) == (item.trail.next is :ask(_))
  }

  totals = add_up(application)
  resale = totals.resale()
  items =
    application.products.map(product => rule_on(product, application.trail(product.id), resale))
  Review { items, shares: totals }
}

fn rule_on(product: Product, trail: Trail, resale: Resale) -> Item {
  Item { product, trail, origin: origin_of(trail), standing: standing_of(trail.next, resale) }
}

fn origin_of(trail: Trail) -> Origin {
  // Whatever was bought counts as resale, even if the market won't allow it.
  claim (result == :bought) == (trail.next is :end(finding) and finding != :own)

  match trail.next {
    :ask(_) => :untraced
    :end(:own) => if trail.steps.first()?.answer == :choice(:made) { :made } else { :grown }
    :end(:nearby | :own_in_pool | :too_far | :untraceable | :unlisted_pool) => :bought
  }
}

table standing_of(next: Lead, resale: Resale) -> Standing {
  :ask(_)                              | _          => :unfinished
  :end(:own)                           | _          => :approved
  :end(:nearby) or :end(:own_in_pool)  | :within    => :approved
  :end(:nearby) or :end(:own_in_pool)  | :unsettled => :waiting
  :end(:nearby) or :end(:own_in_pool)  | :over      => :over_limit
  :end(:too_far) or :end(:untraceable) | _          => :barred
  :end(:unlisted_pool)                 | _          => :barred
}

fn add_up(application: Application) -> Shares {
  var totals = Shares {}
  for product in application.products {
    match origin_of(application.trail(product.id)) {
      :grown => totals.grown += product.sales
      :made => totals.made += product.sales
      :untraced => totals.untraced += product.sales
      :bought => totals.bought += product.sales
    }
  }

  totals
}

spec fn sales_from(application: Application, products: [Product], origin: Origin) -> Int {
  products.sum(product => if origin_of(application.trail(product.id)) == origin {
    product.sales
  } else {
    0
  })
}

// An answer that no listed product's trail reaches makes no difference to any ruling or share.
pub proof fn only_current_answers_count(one: Application, other: Application) {
  require one.products == other.products

  // These leave out only an application that's too large to work out.
  require review(one) returns _ and review(other) returns _
  require every product in one.products {
    one.trail(product.id) returns _ and other.trail(product.id) returns _
  }

  require every product in one.products {
    every blank: Blank {
      if one.trail(product.id).reaches(blank) { other.answers.get(blank) == one.answers.get(blank) }
    }
  }

  claim review(one) == review(other)

  prove every product in one.products { other.trail(product.id) == one.trail(product.id) } by {
    trail.only_its_own_answers_count(one.answers, other.answers, product.id)
  }

  prove every origin: Origin {
    sales_from(one, one.products, origin) == sales_from(other, other.products, origin)
  }
}

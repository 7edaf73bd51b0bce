// The market's ruling on each product, and on the stall as a whole.
import ./application { Application }
import ./findings { may_be_sold }
import ./product { Filing, Product }
import ./questions { Blank, Subject }
import ./shares { Origin, Resale, Shares, is_allowed }
import ./tracing { Strand, agree_along, outcome_of, trace, whole }
import ./trail { Step, Trail, is_pooled }

pub table Standing | label: Str {
  approved         | "Approved"
  unfinished       | "Unfinished"
  waiting          | "On hold"
  over_limit       | "Over the limit"
  barred           | "Not allowed"
}

// `bought` is how many of its dollars are resale, and the rest count under `origin`. That's only
// :bought if there is no rest.
pub data Item {
  product: Product,
  strands: List<Strand>,
  bought: Size,
  origin: Origin,
  standing: Standing,
}

pub data Review { items: List<Item>, shares: Shares }

// The trail that starts at the product, and goes on to its first source.
pub fn Item.trail(self) -> read Trail { @strands[0].trail }

pub fn Item.steps(self) -> List<Step> { @strands.flat_map(strand => strand.trail.steps) }

pub fn Item.reaches(self, blank: Blank) -> Bool {
  @strands.any(strand => strand.trail.reaches(blank))
}

// Where a source that's added now would be filed. None can be, until a first is named.
pub fn Item.filing(self) -> Filing? {
  Filing { product: @product.id, naming: try @trail().naming() }
}

// A source that's set aside doesn't count.
pub fn Item.has_added(self, subject: Subject) -> Bool {
  @strands[1..].any(strand => strand.source?.subject() == subject)
}

// Fails if this answer would rename the product's first source to one that was added.
pub fn Item.check_answer(self, step: Step) {
  renamed = step.source() else return
  first = @strands[0].source else return
  @product.blend_along(@trail()).check_renaming(first.subject(), renamed.subject())
}

pub fn Item.is_partly_bought(self) -> Bool { 0 < @bought < @product.sales }

pub fn review(application: Application) -> Review {
  // Each product is ruled on once, by its own trails.
  claim result.items.size == application.products.size
  claim every i, item in result.items {
    item.product == application.products[i]
      and item.strands == trace(application.answers, item.product)
      and is_divided_by_the_rules(item)
  }

  // Each product counts once in the shares: its bought dollars as resale, and the rest under its
  // origin.
  claim result.shares.total() == application.products.sum(product => product.sales)
  claim every origin: Origin {
    result.shares.dollars(origin) == result.items.sum(item => item.dollars(origin))
  }

  // A product is never approved while any of its sources is unfinished or not allowed, nor if it
  // could break the limit, however the unfinished trails turn out.
  spec has_room = is_allowed(result.shares.bought + result.shares.untraced, result.shares.total())
  claim every item in result.items {
    (item.standing == :approved) == (may_all_be_sold(item) and (item.bought == 0 or has_room))
  }

  spec is_over = not is_allowed(result.shares.bought, result.shares.total())
  claim every item in result.items {
    (item.standing == :over_limit) == (may_all_be_sold(item) and item.bought > 0 and is_over)
  }

  rule_on_stall(
    application.products.map(product => rule_on(product, trace(application.answers, product)))
  )
}

spec fn may_all_be_sold(item: Item) -> Bool {
  every strand in item.strands { may_be_sold(strand.trail) }
}

// The market's four rules for a product's sales, of which the first that fits decides.
pub spec fn is_divided_by_the_rules(item: Item) -> Bool {
  (strands, sales) = (item.strands, item.product.sales)
  if strands.any(it => it.trail.next is :end(:too_far | :untraceable | :unlisted_pool)) {
    return item.standing == :barred and item.bought == sales and item.origin == :bought
  }

  if strands.any(it => it.trail.next is :ask(_)) {
    return item.standing == :unfinished and item.bought == 0 and item.origin == :untraced
  }

  part = if strands.any(it => is_pooled(it.trail.steps)) {
    whole
  } else {
    strands.sum(it => it.percent() * it.trail.percent_bought())
  }

  item.standing is not :barred | :unfinished
    and 0 <= item.bought * whole - sales * part < whole
    and if item.bought < sales { item.origin is :grown | :made } else { item.origin == :bought }
}

spec fn Item.dollars(self, origin: Origin) -> Int {
  (if origin == :bought { @bought } else { 0 })
    + (if origin == @origin { @product.sales - @bought } else { 0 })
}

// This supposes that the stall has room for its resale.
fn rule_on(product: Product, strands: [Strand]) -> Item {
  claim result.product == product and result.strands == strands and is_divided_by_the_rules(result)
  claim (result.standing == :approved) == may_all_be_sold(result)
  claim result.standing is :approved | :unfinished | :barred

  outcome = outcome_of(strands)
  bought = outcome.dollars_bought(product.sales)
  is_made = strands[0].trail.steps.first()?.answer == :choice(:made)
  (origin, standing) = match outcome {
    :barred => (Origin.bought, Standing.barred)
    :unfinished => (:untraced, :unfinished)
    :traced(_) if bought == product.sales => (:bought, :approved)
    :traced(_) => (if is_made { :made } else { :grown }, :approved)
  }

  Item { product, strands, bought, origin, standing }
}

fn rule_on_stall(unlimited: [Item]) -> Review {
  totals = add_up(unlimited)
  standing = standing_of_resale(totals.resale())
  items = unlimited.map(item => if item.standing == :approved and item.bought > 0 {
    Item { ..item, standing }
  } else {
    item
  })

  Review { items, shares: totals }
}

table standing_of_resale(resale: Resale) -> Standing {
  :within    => :approved
  :unsettled => :waiting
  :over      => :over_limit
}

fn add_up(items: [Item]) -> Shares {
  claim result.total() == items.sum(item => item.product.sales)
  claim every origin: Origin {
    result.dollars(origin) == items.sum(item => item.dollars(origin))
  }

  var totals = Shares {}
  for item in items {
    totals.add(:bought, item.bought)
    totals.add(item.origin, item.product.sales - item.bought)
  }

  totals
}

// An answer that no listed product's trails reach makes no difference to any ruling or share.
pub proof fn only_current_answers_count(one: Application, other: Application) {
  require identical(one.products, other.products)

  // These leave out only an application that's too large to work out.
  require review(one) returns _ and review(other) returns _
  require every product in one.products {
    trace(one.answers, product) returns _ and trace(other.answers, product) returns _
  }

  require every product in one.products { agree_along(one.answers, other.answers, product) }

  claim review(one) == review(other)

  prove every product in one.products {
    trace(other.answers, product) == trace(one.answers, product)
  } by {
    tracing.only_its_strands_count(one.answers, other.answers, product)
  }
}

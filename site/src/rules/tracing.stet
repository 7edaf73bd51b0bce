// Traces every source of a product, and works out how many of its dollars are resale.
import ./blend { Source }
import ./product { Product, Sales }
import ./questions { Blank }
import ./shares { Shares, is_allowed }
import ./trail {
  Answers, Trail, first_blank, follow, follow_from, is_pooled, only_its_own_answers_count,
}

// One source of a product, with its trail. A product's first strand has the trail that starts at
// the product itself, and has no source until that names one.
pub data Strand { source: Source?, trail: Trail }

pub fn Strand.percent(self) -> Int { @source?.percent else 100 }

pub fn trace(answers: Answers, product: Product) -> List<Strand> {
  claim are_strands(result, answers, product)

  // The sources make up the whole product, and none is under 1%.
  claim result.sum(strand => strand.percent()) == 100
  claim every strand in result { strand.percent() >= 1 }

  trail = follow(answers, product.id)
  first = trail.first_source() else return [Strand { source: none, trail }]

  // An earlier release's save, or another tab, may have made an added source the first.
  added = product.blend_along(trail).added.filter(source => source.subject() != first.subject())
  rest = 100 - added.sum(source => source.percent)
  prove rest >= 1 and every source in added { source.percent >= 1 }
  others = added.map(source => Strand {
    source,
    trail: follow_from(answers, product.id, source.first_blank()),
  })

  [Strand { source: Source { ..first, percent: rest }, trail }] + others
}

// Once a first source is named, every other that was added under its question is traced. Until
// then, none is.
pub spec fn are_strands(strands: [Strand], answers: Answers, product: Product) -> Bool {
  head = strands.first() else return false
  if not (follow(answers, product.id) returns _ and head.trail == follow(answers, product.id)) {
    return false
  }

  first = head.trail.first_source() else return strands.size == 1 and head.source is none
  added =
    product.blend_along(head.trail).added.filter(source => source.subject() != first.subject())
  strands.size == 1 + added.size
    and head.source is some(source)
    and source.kind == first.kind
    and source.name == first.name
    and source.percent == 100 - added.sum(it => it.percent)
    and every i in 1..strands.size {
      strands[i].source == added[i - 1]
        and is_trail_of(strands[i].trail, answers, product.id, added[i - 1])
    }
}

pub spec fn is_trail_of(trail: Trail, answers: Answers, product: Int, source: Source) -> Bool {
  follow_from(answers, product, source.first_blank()) returns _
    and trail == follow_from(answers, product, source.first_blank())
}

pub spec fn agree_along(answers: Answers, others: Answers, product: Product) -> Bool {
  every strand in trace(answers, product) {
    every blank: Blank {
      if strand.trail.reaches(blank) { others.get(blank) == answers.get(blank) }
    }
  }
}

// An answer that none of a product's trails reaches makes no difference to any of them.
pub proof fn only_its_strands_count(answers: Answers, others: Answers, product: Product) {
  require trace(answers, product) returns _ and trace(others, product) returns _
  require agree_along(answers, others, product)
  claim trace(others, product) == trace(answers, product)

  spec strands = trace(answers, product)
  spec retraced = trace(others, product)
  only_its_own_answers_count(answers, others, product.id, first_blank(product.id))
  prove every i in 1..strands.size { retraced[i] == strands[i] } by {
    if strands[i].source is some(source) {
      only_its_own_answers_count(answers, others, product.id, source.first_blank())
    }
  }
}

// A part of a product is counted in percents of a percent, so that it's exact.
pub const whole = 100 * 100
pub type Part = Int where 0 <= it <= whole

pub type Outcome = barred | unfinished | traced(bought: Part)

pub fn outcome_of(strands: [Strand]) -> Outcome {
  if strands.any(strand => strand.trail.is_barred()) { return :barred }
  if strands.any(strand => strand.trail.next is :ask(_)) { return :unfinished }
  if strands.any(strand => is_pooled(strand.trail.steps)) { return :traced(whole) }
  :traced(strands.sum(strand => strand.percent() * strand.trail.percent_bought()))
}

// What isn't allowed counts as resale, for as long as it's listed.
pub fn Outcome.dollars_bought(self, sales: Sales) -> Size {
  claim result <= sales

  // A part is rounded up to the next dollar, and no further.
  claim if self is :traced(bought) { 0 <= result * whole - sales * bought < whole }

  match self {
    :barred => sales
    :unfinished => 0
    :traced(bought) => (sales * bought).ceil_div(whole)
  }
}

// The most that a product can be cut to and leave the stall within the limit, or none if no cut
// would. `resale` and `total` are the dollars of the rest of the stall.
pub fn sales_that_fit(sales: Sales, part: Part, resale: Size, total: Size) -> Sales? {
  claim if result is some(cut) { cut <= sales and fits(cut, part, resale, total) }
  claim every more in (result else 0) + 1..=sales { not fits(more, part, resale, total) }

  // A dollar that's cut drops a dollar of resale at most, so one round may not be enough.
  var cut = sales
  loop {
    bought = resale + Outcome.traced(part).dollars_bought(cut)
    to_drop = Shares { bought, grown: total + cut - bought }.resale_to_drop()
    if to_drop == 0 { return cut }
    cut = try Sales.of(cut - to_drop)
  }
}

spec fn fits(sales: Sales, part: Part, resale: Int, total: Int) -> Bool {
  is_allowed(resale + Outcome.traced(part).dollars_bought(sales), total + sales)
}

expect sales_that_fit(300, whole, 0, 800) == 200
expect sales_that_fit(8_000, 2_600, 0, 2_000) == 6_665
expect sales_that_fit(1_004, 2_000, 0, 0) == 1_000
expect sales_that_fit(4_500, 1_500, 1_000, 2_000) is none

expect Outcome.traced(3_900).dollars_bought(1_001) == 391
expect Outcome.traced(1).dollars_bought(1) == 1

// What tracing a product has shown, and how many of its dollars that makes resale.
import ./application { Sales }
import ./shares { Shares, is_allowed }
import ./trail { Trail, is_pooled }

// A part of a product is counted in percents of a percent, so that it's exact.
pub const whole = 100 * 100
pub type Part = Int where 0 <= it <= whole

pub type Outcome = barred | unfinished | traced(bought: Part)

pub fn outcome_of(trail: Trail) -> Outcome {
  match trail.next {
    :end(:too_far | :untraceable | :unlisted_pool) => :barred
    :ask(_) => :unfinished
    :end(_) if is_pooled(trail.steps) => :traced(whole)
    :end(_) => :traced(100 * trail.percent_bought())
  }
}

// What isn't allowed counts as resale, for as long as it's listed.
pub fn Outcome.dollars_bought(self, sales: Sales) -> Size {
  claim result <= sales

  // A part is rounded up to the next dollar, and no further.
  claim if self is :traced(bought) { 0 <= result * whole - sales * bought < whole }

  match self {
    :barred => sales
    :unfinished => 0
    :traced(bought) => (sales * bought).ceil_div(whole)
  }
}

// The most that a product can be cut to and leave the stall within the limit, or none if no cut
// would. `resale` and `total` are the dollars of the rest of the stall.
pub fn sales_that_fit(sales: Sales, part: Part, resale: Size, total: Size) -> Sales? {
  claim if result is some(cut) { cut <= sales and fits(cut, part, resale, total) }
  claim every more in (result else 0) + 1..=sales { not fits(more, part, resale, total) }

  // A dollar that's cut drops a dollar of resale at most, so one round may not be enough.
  var cut = sales
  loop {
    bought = resale + Outcome.traced(part).dollars_bought(cut)
    to_drop = Shares { bought, grown: total + cut - bought }.resale_to_drop()
    if to_drop == 0 { return cut }
    cut = try Sales.of(cut - to_drop)
  }
}

spec fn fits(sales: Sales, part: Part, resale: Int, total: Int) -> Bool {
  is_allowed(resale + Outcome.traced(part).dollars_bought(sales), total + sales)
}

expect sales_that_fit(300, whole, 0, 800) == 200
expect sales_that_fit(8_000, 2_600, 0, 2_000) == 6_665
expect sales_that_fit(1_004, 2_000, 0, 0) == 1_000
expect sales_that_fit(4_500, 1_500, 1_000, 2_000) is none

expect Outcome.traced(3_900).dollars_bought(1_001) == 391
expect Outcome.traced(1).dollars_bought(1) == 1

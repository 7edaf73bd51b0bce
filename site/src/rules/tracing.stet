// What tracing a product has shown, and how many of its dollars that makes resale.
import ./application { Sales }
import ./trail { Trail, is_pooled }

// A part of a product is counted in percents of a percent, so that it's exact.
pub const whole = 100 * 100
pub type Part = Int where 0 <= it <= whole

pub type Outcome = barred | unfinished | traced(bought: Part)

pub fn outcome_of(trail: Trail) -> Outcome {
  match trail.next {
    :end(:too_far | :untraceable | :unlisted_pool) => :barred
    :ask(_) => :unfinished
    :end(_) if is_pooled(trail.steps) => :traced(whole)
    :end(_) => :traced(100 * trail.percent_bought())
  }
}

// What isn't allowed counts as resale, for as long as it's listed.
pub fn Outcome.dollars_bought(self, sales: Sales) -> Size {
  claim result <= sales

  // A part is rounded up to the next dollar, and no further.
  claim if self is :traced(bought) { 0 <= result * whole - sales * bought < whole }

  match self {
    :barred => sales
    :unfinished => 0
    :traced(bought) => (sales * bought).ceil_div(whole)
  }
}

expect Outcome.traced(3_900).dollars_bought(1_001) == 391
expect Outcome.traced(1).dollars_bought(1) == 1

// How a stall's expected sales divide by origin, and whether that's within the limit on resale.
import ./market

pub table Origin | label: Str {
  grown          | "Grown here"
  made           | "Made from our own"
  untraced       | "Not traced yet"
  bought         | "Bought in"
}

// Expected sales, in dollars.
pub data Shares { grown: Size = 0, made: Size = 0, untraced: Size = 0, bought: Size = 0 }

// A stall is `unsettled` if it's within the limit so far, but its unfinished trails could take it
// over.
pub type Resale = within | unsettled | over

pub fn Shares.total(self) -> Int { @grown + @made + @untraced + @bought }

pub fn Shares.dollars(self, origin: Origin) -> Int {
  match origin {
    :grown => @grown
    :made => @made
    :untraced => @untraced
    :bought => @bought
  }
}

pub fn Shares.add(edit self, origin: Origin, dollars: Size) {
  match origin {
    :grown => @grown += dollars
    :made => @made += dollars
    :untraced => @untraced += dollars
    :bought => @bought += dollars
  }
}

pub spec fn is_allowed(bought: Int, total: Int) -> Bool {
  bought * 100 <= total * market.resale_limit
}

pub fn Shares.resale(self) -> Resale {
  claim (result == :over) == not is_allowed(@bought, @total())
  claim (result == :within) == is_allowed(@bought + @untraced, @total())

  allowance = @total() * market.resale_limit / 100
  if @bought > allowance { return :over }
  if @bought + @untraced > allowance { :unsettled } else { :within }
}

// The fewest dollars of resale to give up to meet the limit. It's more than the amount that the
// stall is over by, since giving them up shrinks the stall too.
pub fn Shares.resale_to_drop(self) -> Int {
  claim 0 <= result <= @bought and is_allowed(@bought - result, @total() - result)
  claim every less in 0..result { not is_allowed(@bought - less, @total() - less) }

  excess = @bought * 100 - @total() * market.resale_limit
  max(0, excess).ceil_div(100 - market.resale_limit)
}

// An origin's share as a whole percentage. Each is rounded by itself, so they needn't total 100.
fn Shares.percent(self, origin: Origin) -> Int {
  // It's the nearest point, and a half goes up.
  spec error = result * @total() - @dollars(origin) * 100
  claim if @total() > 0 { -@total() < 2 * error <= @total() } else { result == 0 }

  if @total() == 0 { 0 } else { (@dollars(origin) * 200 + @total()) / (2 * @total()) }
}

// How a share reads: as "under 1%", "14%" or "over 20%".
pub data Reading { qualifier: Qualifier? = none, percent: Int }
pub type Qualifier = under | over

pub fn Shares.reading(self, origin: Origin) -> Reading {
  claim result.percent == max(@percent(origin), min(1, @dollars(origin)))
  claim (result.qualifier == :under) == (0 < @dollars(origin) * 200 < @total())
  claim if result.qualifier == :over { origin == :bought and result.percent == market.resale_limit }

  percent = @percent(origin)
  if percent == 0 and @dollars(origin) > 0 {
    Reading { qualifier: :under, percent: 1 }
  } else if origin == :bought and percent == market.resale_limit and @resale() == :over {
    Reading { qualifier: :over, percent }
  } else {
    Reading { percent }
  }
}

pub proof fn smaller_never_shows_larger(shares: Shares, smaller: Origin, larger: Origin) {
  require shares.dollars(smaller) <= shares.dollars(larger)
  claim shares.reading(smaller).percent <= shares.reading(larger).percent
}

// Resale reads as above the limit exactly when it is.
pub proof fn percentages_are_honest(shares: Shares) {
  spec resale = shares.reading(:bought)
  claim (resale.percent > market.resale_limit or resale.qualifier == :over)
    == not is_allowed(shares.bought, shares.total())
}

expect Shares { grown: 800, bought: 200 }.resale() == :within
expect Shares { grown: 800, bought: 201 }.resale() == :over
expect Shares { grown: 799, untraced: 1, bought: 200 }.resale() == :unsettled
expect Shares { grown: 800, bought: 300 }.resale_to_drop() == 100

expect Shares { grown: 8000, bought: 2001 }.reading(:bought)
  == Reading { qualifier: :over, percent: 20 }

expect Shares {}.percent(:grown) == 0

test "a percentage is at most half a point from the truth" (
  grown: u16,
  made: u16,
  untraced: u16,
  bought: u16,
  origin: Origin,
) {
  shares = Shares { grown, made, untraced, bought }
  error = shares.percent(origin) * shares.total() - shares.dollars(origin) * 100
  expect 2 * error.abs() <= shares.total()
}

// The stall's sales as one bar, with the limit marked on it. Its key is also the drawing's.
import ../rules/market
import ../rules/shares { Origin, Reading, Shares }
import ../words { dollars }

// Resale starts at the left edge, so that it can be read against the limit.
const origins = Origin.all.reversed()

pub view ShareBar(shares: Shares) {
  <div class="bar" aria-hidden="true">
    for origin in origins {
      if shares.dollars(origin) == 0 { continue }
      width = 100.0 * F64(shares.dollars(origin)) / F64(shares.total())
      <div class="portion shade-{origin.name}" style.width="{width}%"></div>
    }
    <span class="limit" style.left="{market.resale_limit}%">
      "Resale limit, {market.resale_limit}%"
    </span>
  </div>
  <dl class="shares">
    for origin in origins {
      <div class.over={origin == :bought and shares.resale() == :over}>
        <dt><span class="swatch shade-{origin.name}"></span>{origin.label}</dt>
        <dd><b>{percent_text(shares, origin)}</b>" {dollars(shares.dollars(origin))}"</dd>
      </div>
    }
  </dl>
}

fn percent_text(shares: Shares, origin: Origin) -> Text {
  Reading { qualifier, percent } = shares.reading(origin)
  if qualifier is some(word) { "{word.name} {percent}%" } else { "{percent}%" }
}

expect percent_text(Shares { grown: 1, bought: 999 }, :grown) == "under 1%"
expect percent_text(Shares { bought: 999 }, :grown) == "0%"

test "a smaller share doesn't show the larger percentage" {
  shares = Shares { untraced: 3_310, made: 3_380, grown: 3_310 }
  expect origins.map(origin => percent_text(shares, origin)) == ["0%", "33%", "34%", "33%"]
}

test "halves go up, and rounding hides neither a small share nor a broken limit" {
  stalls: List<(Shares, Text)> = [
    (Shares { grown: 8_000, bought: 2_000 }, "20%, 0%, 0%, 80%"),
    (Shares { grown: 8_000, bought: 2_001 }, "over 20%, 0%, 0%, 80%"),
    (Shares { grown: 7_950, bought: 2_050 }, "21%, 0%, 0%, 80%"),
    (Shares { grown: 9_990, bought: 10 }, "under 1%, 0%, 0%, 100%"),
    (Shares { grown: 875, made: 125 }, "0%, 0%, 13%, 88%"),
  ]
  for (shares, expected) in stalls {
    expect origins.map(origin => percent_text(shares, origin)).join(", ") == expected
  }
}

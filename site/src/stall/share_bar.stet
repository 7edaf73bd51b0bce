// The stall's sales as one bar, with the limit marked on it. Its key is also the drawing's.
import ../rules/market
import ../rules/shares { Origin, Shares }
import ../words { dollars }

// Resale starts at the left edge, so that it can be read against the limit.
const origins = Origin.all.reversed()

pub view ShareBar(shares: Shares) {
  <div class="bar" aria-hidden="true">
    for origin in origins {
      if shares.dollars(origin) == 0 { continue }
      width = 100.0 * F64(shares.dollars(origin)) / F64(shares.total())
      <div class="portion shade-{origin.name}" style.width="{width}%"></div>
    }
    <span class="limit" style.left="{market.resale_limit}%">
      "Resale limit, {market.resale_limit}%"
    </span>
  </div>
  <dl class="shares">
    for origin in origins {
      <div class.over={origin == :bought and shares.resale() == :over}>
        <dt><span class="swatch shade-{origin.name}"></span>{origin.label}</dt>
        <dd><b>{percent_text(shares, origin)}</b>" {dollars(shares.dollars(origin))}"</dd>
      </div>
    }
  </dl>
}

fn percent_text(shares: Shares, origin: Origin) -> Text {
  percent = shares.percent(origin)
  if percent == 0 and shares.dollars(origin) > 0 { "<1%" } else { "{percent}%" }
}

expect percent_text(Shares { grown: 1, bought: 999 }, :grown) == "<1%"
expect percent_text(Shares { bought: 999 }, :grown) == "0%"

test "a smaller share doesn't show the larger percentage" {
  shares = Shares { untraced: 3_310, made: 3_380, grown: 3_310 }
  expect origins.map(origin => percent_text(shares, origin)) == ["0%", "33%", "34%", "33%"]
}

// The end of a trail: what it found, what the market makes of that, and what to do next.
import ../desk
import ../place
import ../rules/market
import ../rules/product { Sales }
import ../rules/review { Item }
import ../rules/shares { Shares }
import ../rules/tracing
import ../wording { origin_text, ruling_text }
import ../words { dollars, mid_sentence }

pub view Ruling(item: Item) {
  live is_current = place.asking is none and place.editing is none

  <div class="ruling" id={if @is_current { "current" } else { "ruling" }} tabindex="-1">
    <h3>{origin_text(item)}</h3>
    <p>"{ruling_text(item)} {consequence(item)}"</p>
    <div class="row">
      if place.first_unfinished is some(next) {
        <button class="primary" on.click={place.go_on()}>
          "Next, trace the {mid_sentence(next.product.name)}"
        </button>
      } else {
        <button class="primary" on.click={place.turn_to(:papers)}>"See the papers to bring"</button>
      }
      <Remedies item={item}/>
    </div>
  </div>
}

view Remedies(item: Item) {
  // What isn't allowed has to go anyway, and cutting before it has gone would cut too much.
  live has_barred = desk.items.any(other => other.standing == :barred)

  if item.standing == :over_limit
      and not @has_barred
      and sales_that_fit(item, desk.shares) is some(sales) {
    <button on.click={desk.set_sales(item.product.id, sales)}>"Cut it to {dollars(sales)}"</button>
  }
  if item.standing is :over_limit | :barred {
    <button on.click={desk.remove(item.product.id)}>"Take it off the stall"</button>
  }
}

fn sales_that_fit(item: Item, stall: Shares) -> Sales? {
  :traced(part) = tracing.outcome_of(item.strands) else return none
  sales = item.product.sales
  tracing.sales_that_fit(sales, part, stall.bought - item.bought, stall.total() - sales)
}

fn consequence(item: Item) -> Text {
  limit = "the {market.resale_limit}% limit"
  match item.standing {
    :approved if item.bought > 0 => "That's resale, and the stall is within {limit}."
    :approved => "It doesn't count as resale."
    :waiting => "That's resale, and the unfinished trails could still take the stall over {limit}."
    :over_limit => "That's resale, and the stall is over {limit}."
    :barred => "It can't be sold here, and counts as resale for as long as it's listed."
    :unfinished => ""
  }
}

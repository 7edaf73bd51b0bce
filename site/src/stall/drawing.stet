// Draws the stall: an awning, the pile of crates, and a table with the farm's name on it.
import ../bought_part { BoughtPart }
import ../desk
import ../place
import ../wording { origin_text }
import ../words { dollars }
import ./crates { Crate, stack }
import ./margin { Margin, Pointers }
import ./notes { annotate }

pub view Drawing() {
  live pile = stack(desk.items)
  live remarks = annotate(@pile)

  // Every note gets as much room as the longest, which may tell of each of its sources.
  live most_sources = @remarks.map(note => note.item.strands.size).max() else 0

  <div class="scene" class.crowded={@remarks.size * @most_sources > 4}>
    <Awning/>
    <div class="bay">
      <div class="pile" role="group" aria-label="Crates">
        for crate in @pile key crate.item.product.id { <CrateFront crate={crate}/> }
        <Pointers notes={@remarks}/>
      </div>
    </div>
    <div class="counter">
      <p class="sign">{desk.sign}</p>
    </div>
    <Margin notes={@remarks}/>
  </div>
}

view CrateFront(crate: Crate) {
  live item = crate.item
  live sales = dollars(@item.product.sales)
  live description = "{@item.product.name}, {@sales}. {origin_text(@item)}. {@item.standing.label}."

  <button
    class="plain crate shade-{@item.origin.name} is-{@item.standing.name}"
    aria-label={@description}
    data-tip={@description}
    style.left="{crate.left}%"
    style.top="{crate.top}%"
    style.width="{crate.width}%"
    style.height="{crate.height}%"
    aria-current={place.stage == :trails and place.item?.product.id == @item.product.id}
    on.click={place.go_to(@item.product.id)}
  >
    <BoughtPart item={@item}/>
    <span class="label"><b>{@item.product.name}</b> <span class="sales">{@sales}</span></span>
  </button>
}

const stripes = 15

// Each stripe is 28 units wide at the ridge and 32 at the front, where it ends in a scallop.
view Awning() {
  <svg class="awning" viewBox="-1 -1 482 68" aria-hidden="true">
    for stripe in 0..stripes {
      (ridge, front) = (30 + stripe * 28, stripe * 32)
      <g class.inked={stripe % 2 == 0}>
        <path d="M{ridge} 0 h28 L{front + 32} 40 h-32 z"/>
        <path d="M{front} 40 v11 a16 14 0 0 0 32 0 v-11 z"/>
      </g>
    }
  </svg>
}

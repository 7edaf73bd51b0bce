// The sources of a blend, as they're shown along its trail.
import icons { Icon }
import ../desk
import ../place { SourceSlot }
import ../rules/blend { Source }
import ../rules/questions { Question }
import ../rules/review { Item }
import ./source_card { SourceCard }

pub view SourceHeading(item: Item, position: Int) {
  source = item.strands.get(position)?.source else return
  slot = SourceSlot { product: item.product.id, naming: item.naming(), subject: source.subject() }

  if place.editing == slot {
    <div class="editing"><SourceCard key={slot} item={item} slot={slot} given={source}/></div>
    return
  }

  <div class="source">
    <h3>"{source.name}, {source.percent}%"</h3>
    if position == 0 {
      <small>"The first source has the rest."</small>
    } else {
      <button
        class="link"
        aria-label="Change the source: {source.name}"
        on.click={place.open_source(slot)}
      >
        "Change"
      </button>
      <RemoveSource product={item.product.id} naming={slot.naming} source={source}/>
    }
  </div>
}

pub view RemoveSource(product: Int, naming: Question?, source: Source) {
  fn remove() {
    desk.remove_source(product, naming, source.subject())
    place.close_source(SourceSlot { product, naming, subject: source.subject() })
  }

  <button class="link" aria-label="Remove the source: {source.name}" on.click={remove()}>
    "Remove"
  </button>
}

pub view AddSource(item: Item) {
  slot = SourceSlot { product: item.product.id, naming: item.naming(), subject: none }

  if place.editing == slot {
    <SourceCard item={item} slot={slot} given={none}/>
  } else {
    <button class="small" on.click={place.open_source(slot)}>
      <Icon name={icons.plus}/>"Add another source"
    </button>
  }
}

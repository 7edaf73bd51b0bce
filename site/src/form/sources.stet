// The sources of a blend, as they're shown along its trail.
import icons { Icon }
import ../place { SourceSlot }
import ../rules/blend { Source }
import ../rules/product { Filing }
import ../rules/review { Item }
import ./source_card { SourceCard }

pub view SourceHeading(item: Item, position: Int) {
  source = item.strands.get(position)?.source else return
  filing = item.filing() else return
  slot = SourceSlot { filing, subject: source.subject() }

  if place.editing == slot {
    <div class="editing"><SourceCard key={slot} item={item} slot={slot} given={source}/></div>
    return
  }

  <div class="source">
    <h3>"{source.name}, {source.percent}%"</h3>
    if position == 0 {
      <small>"The first source has the rest."</small>
    } else {
      <button
        class="link"
        aria-label="Change the source: {source.name}"
        on.click={place.open_source(slot)}
      >
        "Change"
      </button>
      <RemoveSource source={source} on.remove={place.remove_source(filing, source.subject())}/>
    }
  </div>
}

pub view RemoveSource(source: Source, on.remove) {
  <button class="link" aria-label="Remove the source: {source.name}" on.click={on.remove()}>
    "Remove"
  </button>
}

pub view AddSource(item: Item, filing: Filing) {
  slot = SourceSlot { filing, subject: none }

  if place.editing == slot {
    <SourceCard item={item} slot={slot} given={none}/>
  } else {
    <button class="small" on.click={place.open_source(slot)}>
      <Icon name={icons.plus}/>"Add another source"
    </button>
  }
}

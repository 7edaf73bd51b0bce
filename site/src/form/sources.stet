// The sources of a blend, as they're shown along its trail.
import ../rules/review { Item }

pub view SourceHeading(item: Item, position: Int) {
  source = item.strands.get(position)?.source else return

  <div class="source">
    <h3>"{source.name}, {source.percent}%"</h3>
    if position == 0 { <small>"The first source has the rest."</small> }
  </div>
}

// The newspaper graphic: a headline, the drawing of the stall, and its shares.
import ../desk
import ./drawing { Drawing }
import ./headline { headline, summary }
import ./share_bar { ShareBar }

pub view StallFigure() {
  <figure>
    <figcaption aria-live="polite">
      <h2 class="headline">{headline(desk.items, desk.shares)}</h2>
      <p class="lede summary">{summary(desk.shares)}</p>
    </figcaption>
    <Drawing/>
    <ShareBar shares={desk.shares}/>
    <small>
      "A crate's area is its expected sales, and it's shaded in proportion. Each share is rounded "
      "to the nearest point, so they needn't total 100. Source: the grower."
    </small>
  </figure>
}

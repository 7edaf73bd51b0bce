import ./rules/review { Item }

// Shades as much of a crate or a swatch as was bought, over the shade of the rest.
pub view BoughtPart(item: Item) {
  if not item.is_partly_bought() { return }

  percent = 100.0 * F64(item.bought) / F64(item.product.sales)

  <span class="bought-part shade-bought" style.height="{percent}%"></span>
}

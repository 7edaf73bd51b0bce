// Stacks a crate for each product, with an area in proportion to its expected sales.
import ../rules/review { Item }

// A crate's place is in percentages of the whole pile's width and height.
pub data Crate { item: Item, left: F64, top: F64, width: F64, height: F64 }

// The biggest sellers go at the bottom. In each row, what's bought in goes to the right, beside the
// notes. The crates are returned in reading order.
pub fn stack(items: [Item]) -> List<Crate> {
  total = sales_of(items)
  var crates = List<Crate>(), top = 0.0
  for row in reverse split_into_rows(items) {
    height = 100.0 * sales_of(row) / total
    var left = 0.0
    for item in row.sorted_by(item => Int(item.origin)) {
      width = 100.0 * F64(item.product.sales) / sales_of(row)
      crates.push(Crate { item, left, top, width, height })
      left += width
    }

    top += height
  }

  crates
}

fn split_into_rows(items: [Item]) -> List<List<Item>> {
  total = sales_of(items)
  var rows = List<List<Item>>()
  for item in items.sorted_by(item => -item.product.sales) {
    if rows.last() is some(row) and worst_shape(row + [item], total) <= worst_shape(row, total) {
      rows[rows.size - 1].push(item)
    } else {
      rows.push([item])
    }
  }

  // What's left over for the top row may only make a sliver.
  if rows is [.., below, last] and worst_shape(below + last, total) < worst_shape(last, total) {
    leftovers = rows.remove(rows.size - 1)
    rows[rows.size - 1].append(leftovers)
  }

  rows
}

// How many times longer than it's broad the thinnest crate in a row would be.
fn worst_shape(row: [Item], total: F64) -> F64 {
  height = sales_of(row) / total
  var worst = 1.0
  for item in row {
    width = F64(item.product.sales) / sales_of(row)
    worst = max(worst, max(width / height, height / width))
  }

  worst
}

fn sales_of(items: [Item]) -> F64 { F64(items.sum(item => item.product.sales)) }

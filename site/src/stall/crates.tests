import ../rules/application { Application }
import ../rules/product { Sales }
import ../rules/review { review }
import ../rules/sample { enter, orchard }

const rounding = 0.000001

fn overlaps(a: Crate, b: Crate) -> Bool {
  across = min(a.left + a.width, b.left + b.width) - max(a.left, b.left)
  down = min(a.top + a.height, b.top + b.height) - max(a.top, b.top)
  across > rounding and down > rounding
}

test "each product has one crate, whose area is its share of the sales" (amounts: List<Sales>) {
  var form = Application()
  for i, sales in amounts { enter(edit form, "Product {i}", sales, []) }

  crates = stack(review(form).items)
  expect crates.map(crate => crate.item.product).sorted_by(product => product.id) == form.products
  for i, crate in crates {
    share = F64(crate.item.product.sales) / F64(amounts.sum())
    expect (crate.width * crate.height - share * 10_000.0).abs() < rounding
    expect crate.left + crate.width < 100.0 + rounding
      and crate.top + crate.height < 100.0 + rounding
    expect not crates[..i].any(other => overlaps(crate, other))
  }
}

test "none of the orchard's crates is a sliver" {
  for crate in stack(review(orchard()).items) { expect 0.5 < crate.width / crate.height < 2.0 }
}

import ../rules/application { Application }
import ../rules/product { Sales }
import ../rules/review { review }
import ../rules/sample { enter }
import ./crates { stack }

test "each pin is in its own crate, and no lines cross" (products: List<(Sales, Bool)>) {
  var form = Application()
  for i, (sales, is_bought) in products {
    enter(
      edit form,
      "Product {i}",
      sales,
      if is_bought { [:choice(:bought), :choice(:wholesaler)] } else { [] },
    )
  }

  pile = stack(review(form).items)
  notes = annotate(pile)
  expect notes.size == products.count(product => product.1)
  for i, note in notes {
    crate = pile.first_where(it => it.item == note.item) else panic("the note has no crate")
    expect crate.left < note.pin_x < crate.left + crate.width
    expect crate.top < note.pin_y < crate.top + crate.height
    for above in notes[..i] {
      expect above.note_y < note.note_y
      if above.has_line and note.has_line { expect above.pin_y < note.pin_y }
    }
  }
}

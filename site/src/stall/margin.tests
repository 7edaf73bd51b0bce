import test_tabs { css, open_tab }
import ../rules/application { Application }
import ../rules/product { Sales }
import ../rules/sample { enter }
import ../saves { open_with }

with test_tabs

test "each of the example's notes has its line" {
  expect open_tab("/").count(css(".pointer .level")) == 3
}

test "nine small crates in a row are linked by their numbers alone, and a big one keeps its line" {
  var form = Application()
  enter(edit form, "Melons", 9_000, [:choice(:bought), :choice(:wholesaler)])
  enter(edit form, "Apples", 8_000, [])
  for n in 1..=9 {
    enter(edit form, "Herb {n}", 100, [:choice(:bought), :choice(:wholesaler)])
  }

  tab = open_with(form)
  expect tab.texts(css(".pointer .pin")) == tab.texts(css(".notes .pin"))
  expect tab.texts(css(".pointer:has(svg) .pin")) == ["10"]
  pins = tab.bounding_boxes(css(".pointer .pin"))
  for i in 1..9 { expect pins[i - 1].x + pins[i - 1].width <= pins[i].x }
}

test "the numbers on thin crates don't hide each other" {
  var form = Application()
  amounts: List<Sales> = [9_000, 4_000, 3_000, 600, 500, 400, 300, 200, 150, 100, 80, 50]
  for sales in amounts {
    enter(edit form, "Herb {sales}", sales, [:choice(:bought), :choice(:wholesaler)])
  }

  pins = open_with(form).bounding_boxes(css(".pointer .pin"))
  expect pins.size == amounts.size
  for i, pin in pins {
    expect pins[..i].all(other => (pin.x - other.x).hypot(pin.y - other.y) >= pin.width)
  }
}

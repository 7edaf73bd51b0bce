import test_tabs { css, open_tab }
import ../reading { open_with, reply, text_of }
import ../rules/application { Application }
import ../rules/sample { orchard }

with test_tabs

const field = "Farm's name"

fn orchard_without_products() -> Application {
  var form = orchard()
  for product in orchard().products { _ = form.remove(product.id) }
  form
}

test "another farm's apples aren't approved on the last farm's answers" {
  tab = open_with(orchard_without_products())
  tab.click("1. Products")
  tab.type(field, "Birch Farm")
  tab.press("enter")
  if tab.is_visible("Another farm") { tab.click("Another farm") }

  tab.type("New product", "Apples")
  tab.type("Season's sales, $", "900")
  for button in ["Add", "Trace them", "Grown on our land", "A crop"] { tab.click(button) }
  reply(tab, "apples")
  expect text_of(tab, ".stamp, #prompt, .sign")
    == "Unfinished | Whose land grew the apples? | Birch Farm"
}

import json
import test_tabs { css, open_tab }
import ../reading { open_with, reply, text_of }
import ../rules/application { Application }
import ../rules/sample { orchard }

with test_tabs

const field = "Farm's name"

fn orchard_without_products() -> Application {
  var form = orchard()
  for product in orchard().products { _ = form.remove(product.id) }
  form
}

test "another farm's apples aren't approved on the last farm's answers" {
  tab = open_with(orchard_without_products())
  tab.click("1. Products")
  tab.type(field, "Birch Farm")
  tab.press("enter")
  if tab.is_visible("Another farm") { tab.click("Another farm") }

  tab.type("New product", "Apples")
  tab.type("Season's sales, $", "900")
  for button in ["Add", "Trace them", "Grown on our land", "A crop"] { tab.click(button) }
  reply(tab, "apples")
  expect text_of(tab, ".stamp, #prompt, .sign")
    == "Unfinished | Whose land grew the apples? | Birch Farm"
}

const question = "Is this the same farm, or another?"

table Renaming       | before: Str | after: Str         | may_be_another: Bool {
  changed            | "Oak Farm"  | "Birch Farm"       | true
  lengthened         | "Oak Farm"  | "Oak Farms"        | true
  cleared            | "Oak Farm"  | ""                 | true
  blanked            | "Oak Farm"  | " "                | true
  recased            | "Oak Farm"  | "OAK FARM"         | false
  respaced           | "Oak Farm"  | " Oak\u{a0} Farm " | false
  first              | ""          | "Birch Farm"       | false
  first_after_spaces | " \u{a0}"   | "Birch Farm"       | false
}

test "a new name asks just when it could give one farm's answers to another" {
  set_time_limit(120s)
  var unanswered = Application()
  sample.enter(edit unanswered, "Apples", 900, [])
  var form = each(orchard_without_products(), unanswered)
  finishing_key = each("enter", "tab")

  tab = open_tab("/")
  for renaming in Renaming.all {
    form.farm = renaming.before
    tab.store(:unsent, "application", json.encode(form))
    tab.click("1. Products")
    tab.type(field, "Half typed")
    tab.type(field, renaming.after)
    expect not tab.is_visible(question)

    tab.press(finishing_key)
    should_ask = renaming.may_be_another and form.answers.size > 0
    expect tab.is_visible(question) == should_ask

    // Nothing is saved while the question is open, and otherwise only the name is.
    tab.reload()
    if not should_ask { form.farm = renaming.after }
    expect tab.stored(:unsent, "application") == json.encode(form)
  }
}

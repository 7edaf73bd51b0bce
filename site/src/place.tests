import test_tabs { BrowserTab, css, open_tab, role }
import ./driving { pick }
import ./rules/sample { orchard }
import ./saves { save_elsewhere }

with test_tabs

// The fields whose text isn't saved until a button is pressed.
type Field = product_name | product_sales | new_name | new_number | reopened_name | reopened_number

// Brings a field onto the screen, and returns its target.
fn open(tab: BrowserTab, field: Field) -> Text {
  tab.click(if field is :product_name | :product_sales { "1. Products" } else { "2. Trails" })
  match field {
    :product_name => return "New product"
    :product_sales => return "Season's sales, $"
    :new_name => pick(tab, "Sweet cider")
    :new_number => pick(tab, "Peaches")
    :reopened_name => {
      pick(tab, "Sweet corn")
      tab.click("Change: Which farm do you buy from?")
    }
    :reopened_number => {
      pick(tab, "Sour cherries")
      tab.click("Change: How many miles is Voss Farm from the market?")
    }
  }

  css("#current")
}

// Takes two of the example's trails on to questions that are answered by typing.
fn reach_new_fields(tab: BrowserTab) {
  tab.click("A cider mill")
  pick(tab, "Peaches")
  tab.click("Yes, some")
}

fn texts_of_fields(tab: BrowserTab) -> List<Text> {
  Field.all.map(field => tab.value(open(tab, field)))
}

test "every field keeps its own half-typed text, until the application is replaced" {
  set_time_limit(120s)
  tab = open_tab("/")
  reach_new_fields(tab)
  for field in Field.all { tab.type(open(tab, field), field.name) }

  tab.click("3. Papers")
  expect texts_of_fields(tab) == Field.all.map(field => "{field.name}")

  tab.click("Load the example")
  tab.click("Replace it")
  reach_new_fields(tab)
  expect texts_of_fields(tab) == ["", "", "", "", "Dunmore Farm", "9"]
}

test "half-typed text doesn't come back once it's been entered or given up" {
  tab = open_tab("/")
  reach_new_fields(tab)
  tab.type(open(tab, :product_name), "Pears")
  tab.type(open(tab, :product_sales), "900")
  tab.click("Add")
  tab.type(open(tab, :reopened_name), "vos")
  tab.click(role(:option, "Voss Farm"))
  tab.type(open(tab, :reopened_number), "77")
  tab.click("Leave it as it was")
  expect texts_of_fields(tab) == ["", "", "", "", "Voss Farm", "9"]
}

test "another tab's change leaves half-typed text only while it stays on the screen" {
  set_time_limit(120s)
  (field, step, untyped) =
    each((Field.product_name, "1. Products", ""), (Field.reopened_number, "2. Trails", "9"))
  tab = open_tab("/")
  target = open(tab, field)
  tab.type(target, "77")
  var repriced = orchard()
  repriced.set_sales(1, 5)
  save_elsewhere(tab, repriced)
  expect tab.value(target) == "77"

  for button in ["3. Papers", step] { tab.click(button) }
  expect tab.value(target) == untyped
}

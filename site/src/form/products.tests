import test_tabs { css, open_tab, wait }
import ../driving { list }
import ../reading { answers_shown, shares_shown, text_of }

with test_tabs

test "a new product gets a crate, and isn't approved before it's traced" {
  tab = open_tab("/")
  tab.click("1. Products")
  list(tab, "Pears", "$2,000")
  expect text_of(tab, ".total") == "10 products, $50,000 in all"
  expect shares_shown(tab) == ["24% $12,000", "35% $17,500", "13% $6,500", "28% $14,000"]

  tab.click("Pears, $2,000. Not traced yet. Unfinished.")
  expect text_of(tab, "#prompt") == "How do you come by the pears?"
}

test "a product that's half filled in, or listed already, is refused" {
  tab = open_tab("/")
  tab.click("1. Products")
  tab.click("Add")
  expect text_of(tab, ".problem") == "Give the product a name."
  tab.type("New product", "APPLES")
  tab.click("Add")
  expect text_of(tab, ".problem") == "Give the sales in whole dollars, from $1 to $1,000,000."
  tab.type("Season's sales, $", "5")
  tab.click("Add")
  expect text_of(tab, ".problem") == "That product is already listed."
  expect tab.count(css(".crate")) == 9
}

test "dropping what the summary advises meets the limit, and a dollar less doesn't" {
  tab = open_tab("/")
  tab.click("1. Products")
  tab.type("Sales of Sweet corn", "3001")
  tab.press("enter")
  expect shares_shown(tab)[0] == "over 20% $9,001"
  expect tab.is_visible("Over the limit: trace Sweet corn")

  tab.type("Sales of Sweet corn", "3000")
  tab.press("enter")
  expect shares_shown(tab)[0] == "20% $9,000"
  expect tab.is_visible("On hold: trace Sweet corn")
  expect text_of(tab, ".headline") == "1 product can't be sold here"
  expect text_of(tab, ".summary")
    == "Resale is $9,000 of $45,000 in expected sales, but $15,500 that isn't traced could break the 20% limit."
}

test "a bad edit in the table is explained and put back" {
  tab = open_tab("/")
  tab.click("1. Products")
  tab.type("Sales of Peaches", "lots")
  tab.press("enter")
  expect tab.value("Sales of Peaches") == "4,500"
  tab.type("Name of Peaches", "Apples")
  tab.press("enter")
  expect tab.is_visible("That product is already listed.")
  expect tab.value("Name of Peaches") == "Peaches"
}

test "a product keeps its trail when it's renamed, or removed and put back" {
  tab = open_tab("/")
  tab.click("1. Products")
  tab.type("Name of Sweet corn", "Corn")
  tab.press("enter")
  tab.click("Remove Corn")
  expect shares_shown(tab)[0] == "14% $6,000"
  tab.click("Undo")
  tab.click("Over the limit: trace Corn")
  expect answers_shown(tab)[2..] == ["Dunmore Farm", "14 miles"]
}

test "Undo can't put a product into an application that another tab has begun" {
  (first, second) = (open_tab("/"), open_tab("/"))
  first.click("1. Products")
  first.click("Remove Peaches")
  expect first.is_visible("Undo")
  second.click("New application")
  second.click("Replace it")
  expect first.count(css(".crate")) == 0 and not first.is_visible("Undo")
}

test "a double click removes only one product" {
  tab = open_tab("/")
  tab.click("1. Products")
  tab.double_click("Remove Peaches")
  expect text_of(tab, ".total") == "8 products, $43,500 in all"
}

test "a product that's typed but not yet added outlasts a look at the trails" {
  tab = open_tab("/")
  tab.click("1. Products")
  tab.type("New product", "Pears")
  tab.type("Season's sales, $", "2000")
  tab.click("Trace them")
  tab.click("1. Products")
  tab.click("Add")
  expect text_of(tab, ".total") == "10 products, $50,000 in all"
}

test "Undo is there after 8 seconds, and gone after 11" {
  tab = open_tab("/")
  tab.click("1. Products")
  tab.click("Remove Peaches")
  wait(8s)
  expect tab.is_visible("Undo")
  wait(3s)
  expect not tab.is_visible("Undo") and text_of(tab, ".total") == "8 products, $43,500 in all"
}

test "a sorted table removes the right product, and leaves the trails in their order" {
  tab = open_tab("/")
  tab.click("1. Products")
  tab.click("Sales, $")
  expect tab.bounding_box("Remove Cheddar").y < tab.bounding_box("Remove Apples").y
  tab.click("Remove Cheddar")
  expect shares_shown(tab)[0] == "27% $12,000"
  tab.click("2. Trails")
  expect tab.texts(css(".picker [role=tab]")) == [
    "Apples", "Sweet cider", "Apple butter", "Peaches", "Sour cherries", "Sweet corn",
    "Maple syrup", "Apple pies",
  ]
}

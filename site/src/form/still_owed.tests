// Which answers a tick covers, and what's still owed once they change.
import test_tabs { BrowserTab, open_tab }
import ../driving { buy_corn_from, example_all_ticked, list, new_application, pick, reply, toggle }
import ../reading { owed, papers, tally, text_of, ticks }

with test_tabs

const letter = "Letter from the other farm"

test "another farm's letter is still owed, until it's ticked or the answer is changed back" {
  set_time_limit(120s)
  tab = example_all_ticked()
  buy_corn_from(tab, "Hollis Farm", miles: "20")
  expect tally(tab) == "4 of 5 received"

  tab.reload()
  tab.click("3. Papers")
  expect tally(tab) == "4 of 5 received" and not tab.is_checked("Received: {letter}")
  expect owed(tab) == ["Which farm do you buy from? “Hollis Farm” For the sweet corn. Still owed"]

  buy_corn_from(tab, "DUNMORE FARM")
  expect tally(tab) == "5 of 5 received" and owed(tab) == []

  buy_corn_from(tab, "Hollis Farm")
  toggle(tab, letter)
  expect tally(tab) == "5 of 5 received"
  buy_corn_from(tab, "Dunmore Farm")
  expect tally(tab) == "5 of 5 received"

  toggle(tab, letter)
  expect tally(tab) == "4 of 5 received" and owed(tab) == []
  buy_corn_from(tab, "Hollis Farm")
  expect tally(tab) == "4 of 5 received" and owed(tab) == []
}

fn add_product(tab: BrowserTab, name: Str, choices: [Str]) {
  tab.click("1. Products")
  list(tab, name, "500")
  tab.click("Unfinished: trace {name}")
  for choice in choices { tab.click(choice) }
}

test "a later product owes its own letter or map, but not another kitchen permit" {
  set_time_limit(120s)
  tab = example_all_ticked()
  add_product(tab, "Melons", ["Bought in", "The farm that produced it"])
  reply(tab, "Hollis Farm")
  reply(tab, "20")
  tab.click("3. Papers")
  expect tally(tab) == "4 of 5 received"
  tab.click("1. Products")
  tab.click("Remove Melons")
  tab.click("3. Papers")
  expect tally(tab) == "5 of 5 received"

  at_home = ["Made from what we grow or raise", "Preserves or baking", "Our home kitchen"]
  add_product(tab, "Apple jelly", at_home)
  reply(tab, "apples")
  tab.click("3. Papers")
  expect tally(tab) == "5 of 5 received"

  add_product(tab, "Plum jam", at_home)
  reply(tab, "plums")
  for button in ["Land that we own", "We do", "No, it's all ours", "3. Papers"] {
    tab.click(button)
  }

  expect ticks(tab)
    == "4 of 5 received | Signed lease | Home kitchen permit | Dairy plant license | {letter}"
  expect owed(tab) == ["Whose land grew the plums? “Land that we own” For the plum jam. Still owed"]
}

fn change_mill(tab: BrowserTab, mill: Str) {
  tab.click("2. Trails")
  pick(tab, "Sweet cider")
  tab.click("Change: Which mill pressed it?")
  reply(tab, mill)
}

test "a mill's license covers all that it makes, but its records cover one batch" {
  set_time_limit(120s)
  apart = "Yes, ours is its own batch"
  tab = open_tab("/")
  tab.click("A cider mill")
  reply(tab, "Kessler's Mill")
  tab.click(apart)
  reply(tab, "apples")
  tab.click("3. Papers")
  toggle(tab, "Your processor's license")
  toggle(tab, "Batch records")
  expect tally(tab) == "2 of 7 received"

  change_mill(tab, "Ridge Mill")
  tab.click(apart)
  tab.click("3. Papers")
  expect tally(tab) == "0 of 7 received" and owed(tab) == []
  change_mill(tab, "Kessler's Mill")
  tab.click("3. Papers")
  expect tally(tab) == "2 of 7 received"

  add_product(tab, "Dry cider", [
    "Made from what we grow or raise",
    "Cider or juice",
    "A cider mill",
  ])
  reply(tab, "Kessler's Mill")
  tab.click(apart)
  reply(tab, "apples")
  tab.click("3. Papers")
  expect ticks(tab) == "1 of 7 received | Your processor's license"
}

test "a product that's put back keeps its tick, but a new one of its name owes its own letter" {
  set_time_limit(120s)
  tab = example_all_ticked()
  for button in ["1. Products", "Remove Sweet corn", "Undo", "3. Papers"] { tab.click(button) }
  expect tally(tab) == "5 of 5 received"

  for button in ["1. Products", "Remove Sweet corn"] { tab.click(button) }
  list(tab, "Sweet corn", "6000")
  tab.click("Undo")
  expect tab.is_visible("Another product is now called Sweet corn.")

  for button in ["Unfinished: trace Sweet corn", "Bought in", "The farm that produced it"] {
    tab.click(button)
  }

  reply(tab, "Dunmore Farm")
  expect text_of(tab, ".stamp, #prompt") == "Over the limit"
  tab.click("3. Papers")
  expect tally(tab) == "4 of 5 received"
  expect owed(tab) == ["Which farm do you buy from? “Dunmore Farm” For the sweet corn. Still owed"]
}

test "a second product from the same plums shares their map, but owes its own kitchen agreement" {
  set_time_limit(120s)
  rented = ["Made from what we grow or raise", "Preserves or baking", "A commercial kitchen"]
  tab = new_application()
  for product in ["Jam", "Salsa"] { list(tab, product, "500") }
  tab.click("Trace them")
  for button in rented { tab.click(button) }
  reply(tab, "plums")
  for button in ["Land that we own", "We do", "No, it's all ours", "3. Papers"] {
    tab.click(button)
  }

  for paper in papers(tab) { toggle(tab, paper) }
  expect tally(tab) == "2 of 2 received"

  tab.click("Go on tracing")
  for button in rented { tab.click(button) }
  reply(tab, "Plum")
  tab.click("3. Papers")
  expect ticks(tab) == "1 of 2 received | Farm map"
  expect owed(tab)
    == ["Whose kitchen cooked the salsa? “A commercial kitchen” For the salsa. Still owed"]
}

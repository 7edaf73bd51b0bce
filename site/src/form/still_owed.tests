// Which answers a tick covers, and what's still owed once they change.
import test_tabs { BrowserTab, css, open_tab }
import ../driving { buy_corn_from, example_all_ticked, list, pick, reply, toggle }
import ../reading { owed, tally, ticks }

with test_tabs

const letter = "Letter from the other farm"

test "another farm's letter is still owed, until it's ticked or the answer is changed back" {
  set_time_limit(120s)
  tab = example_all_ticked()
  buy_corn_from(tab, "Hollis Farm", miles: "20")
  expect tally(tab) == "4 of 5 received"

  tab.reload()
  tab.click("3. Papers")
  expect tally(tab) == "4 of 5 received" and not tab.is_checked("Received: {letter}")
  expect owed(tab) == ["Which farm do you buy from? “Hollis Farm” For the sweet corn. Still owed"]

  buy_corn_from(tab, "DUNMORE FARM")
  expect tally(tab) == "5 of 5 received" and owed(tab) == []

  buy_corn_from(tab, "Hollis Farm")
  toggle(tab, letter)
  expect tally(tab) == "5 of 5 received"
  buy_corn_from(tab, "Dunmore Farm")
  expect tally(tab) == "5 of 5 received"

  toggle(tab, letter)
  expect tally(tab) == "4 of 5 received" and owed(tab) == []
  buy_corn_from(tab, "Hollis Farm")
  expect tally(tab) == "4 of 5 received" and owed(tab) == []
}

fn add_product(tab: BrowserTab, name: Str, choices: [Str]) {
  tab.click("1. Products")
  list(tab, name, "500")
  tab.click("Unfinished: trace {name}")
  for choice in choices { tab.click(choice) }
}

test "a later product owes its own letter or map, but not another kitchen permit" {
  set_time_limit(120s)
  tab = example_all_ticked()
  add_product(tab, "Melons", ["Bought in", "The farm that produced it"])
  reply(tab, "Hollis Farm")
  reply(tab, "20")
  tab.click("3. Papers")
  expect tally(tab) == "4 of 5 received"
  tab.click("1. Products")
  tab.click("Remove Melons")
  tab.click("3. Papers")
  expect tally(tab) == "5 of 5 received"

  at_home = ["Made from what we grow or raise", "Preserves or baking", "Our home kitchen"]
  add_product(tab, "Apple jelly", at_home)
  reply(tab, "apples")
  tab.click("3. Papers")
  expect tally(tab) == "5 of 5 received"

  add_product(tab, "Plum jam", at_home)
  reply(tab, "plums")
  for button in ["Land that we own", "We do", "No, it's all ours", "3. Papers"] {
    tab.click(button)
  }

  expect ticks(tab)
    == "4 of 5 received | Signed lease | Home kitchen permit | Dairy plant license | {letter}"
  expect owed(tab) == ["Whose land grew the plums? “Land that we own” For the plum jam. Still owed"]
}

fn change_mill(tab: BrowserTab, mill: Str) {
  tab.click("2. Trails")
  pick(tab, "Sweet cider")
  tab.click("Change: Which mill pressed it?")
  reply(tab, mill)
}

test "a mill's license covers all that it makes, but its records cover one batch" {
  set_time_limit(120s)
  apart = "Yes, ours is its own batch"
  tab = open_tab("/")
  tab.click("A cider mill")
  reply(tab, "Kessler's Mill")
  tab.click(apart)
  reply(tab, "apples")
  tab.click("3. Papers")
  toggle(tab, "Your processor's license")
  toggle(tab, "Batch records")
  expect tally(tab) == "2 of 7 received"

  change_mill(tab, "Ridge Mill")
  tab.click(apart)
  tab.click("3. Papers")
  expect tally(tab) == "0 of 7 received" and owed(tab) == []
  change_mill(tab, "Kessler's Mill")
  tab.click("3. Papers")
  expect tally(tab) == "2 of 7 received"

  add_product(tab, "Dry cider", [
    "Made from what we grow or raise",
    "Cider or juice",
    "A cider mill",
  ])
  reply(tab, "Kessler's Mill")
  tab.click(apart)
  reply(tab, "apples")
  tab.click("3. Papers")
  expect ticks(tab) == "1 of 7 received | Your processor's license"
}

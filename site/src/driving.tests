// Helpers that work the page's controls, as the manager would.
import test_tabs { BrowserTab, css, open_tab }
import ./reading { papers }

// The tab is left on the first step.
pub fn new_application() -> BrowserTab {
  tab = open_tab("/")
  for button in ["New application", "Replace it"] { tab.click(button) }
  tab
}

// Turns to the first step, and stays there.
pub fn rename(tab: BrowserTab, farm: Str) {
  tab.click("1. Products")
  tab.type("Farm's name", farm)
  tab.press("enter")
}

pub fn list(tab: BrowserTab, product: Str, sales: Str) {
  tab.type("New product", product)
  tab.type("Season's sales, $", sales)
  tab.click("Add")
}

pub fn pick(tab: BrowserTab, product: Str) { tab.click(css(".picker [role=tab]", text: product)) }

// Answers the question that's showing by typing.
pub fn reply(tab: BrowserTab, text: Str) {
  tab.type(css("#current"), text)
  tab.press("enter")
}

// Turns to the trails, and stays there.
pub fn trace_eggs(tab: BrowserTab) {
  for button in ["2. Trails", "Grown on our land", "Animals"] { tab.click(button) }
  reply(tab, "hens")
  tab.click("Ours, on our farm")
}

pub fn add_source(tab: BrowserTab, name: Str, percent: Str, is_herd: Bool = false) {
  tab.click("Add another source")
  if is_herd { tab.click("Animals") }
  fill_in_source(tab, name, percent)
}

pub fn fill_in_source(tab: BrowserTab, name: Str, percent: Str) {
  tab.type(css("#current"), name)
  tab.type("Percentage", percent)
  tab.press("enter")
}

// Answers for the crop or herd whose first question is showing.
pub fn buy_from_voss(tab: BrowserTab) {
  tab.click("Someone else's")
  tab.click("The farm that produced it")
  reply(tab, "Voss Farm")
  reply(tab, "9")
}

// Changes the farm that the example's sweet corn comes from, and then turns to the last step. A new
// farm is asked its distance.
pub fn buy_corn_from(tab: BrowserTab, farm: Str, miles: Str? = none) {
  tab.click("2. Trails")
  pick(tab, "Sweet corn")
  tab.click("Change: Which farm do you buy from?")
  reply(tab, farm)
  if miles is some(distance) { reply(tab, distance) }
  tab.click("3. Papers")
}

// Turns to the last step, reads it, and comes back to the trails.
pub fn on_last_step(tab: BrowserTab, reader: fn(BrowserTab) -> List<Text>) -> List<Text> {
  tab.click("3. Papers")
  shown = reader(tab)
  tab.click("2. Trails")
  shown
}

pub fn toggle(tab: BrowserTab, paper: Str) { tab.click("Received: {paper}") }

// The tab is left on the last step.
pub fn example_all_ticked() -> BrowserTab {
  tab = open_tab("/")
  tab.click("3. Papers")
  for paper in papers(tab) { toggle(tab, paper) }
  tab
}

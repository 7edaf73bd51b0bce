// Helpers for the page tests, which read back what the page shows.
import json
import test_tabs { BrowserTab, css, open_tab }
import ./rules/application { Application }

pub fn open_with(form: Application) -> BrowserTab {
  tab = open_tab("/")
  tab.store(:unsent, "application", json.encode(form))
  tab
}

// Bought in, not traced, made and grown, in that order.
pub fn shares_shown(tab: BrowserTab) -> List<Text> { tab.texts(css(".shares dd")) }

pub fn answers_shown(tab: BrowserTab) -> List<Text> { tab.texts(css(".trail .answer")) }

pub fn text_of(tab: BrowserTab, selector: Str) -> Text { tab.texts(css(selector)).join(" | ") }

pub fn pick(tab: BrowserTab, product: Str) { tab.click(css(".picker [role=tab]", text: product)) }

// Answers the question that's showing by typing.
pub fn reply(tab: BrowserTab, text: Str) {
  tab.type(css("#current"), text)
  tab.press("enter")
}

fn on_last_step(tab: BrowserTab, selector: Str) -> List<Text> {
  tab.click("3. Papers")
  shown = tab.texts(css(selector))
  tab.click("2. Trails")
  shown
}

pub fn standings(tab: BrowserTab) -> List<Text> { on_last_step(tab, ".standings > *") }

pub fn papers(tab: BrowserTab) -> List<Text> { on_last_step(tab, ".paper h3") }

pub fn toggle(tab: BrowserTab, paper: Str) { tab.click("Received: {paper}") }

// The count, and then each paper whose box is ticked.
pub fn ticks(tab: BrowserTab) -> Text {
  ticked = tab.texts(css(".paper h3")).filter(paper => tab.is_checked("Received: {paper}"))
  (tab.texts(css(".tally")) + ticked).join(" | ")
}

pub fn tally(tab: BrowserTab) -> Text {
  tab.click("3. Papers")
  text_of(tab, ".tally")
}

// The reasons that are marked as still owed.
pub fn owed(tab: BrowserTab) -> List<Text> {
  tab.texts(css(".reason")).filter(reason => reason.contains("Still owed"))
}

pub fn example_all_ticked() -> BrowserTab {
  tab = open_tab("/")
  tab.click("3. Papers")
  for paper in tab.texts(css(".paper h3")) { toggle(tab, paper) }
  tab
}

pub fn list(tab: BrowserTab, product: Str, sales: Str) {
  tab.type("New product", product)
  tab.type("Season's sales, $", sales)
  tab.click("Add")
}

// Changes the farm that the example's sweet corn comes from. A new one is asked its distance.
pub fn buy_corn_from(tab: BrowserTab, farm: Str, miles: Str? = none) {
  tab.click("2. Trails")
  pick(tab, "Sweet corn")
  tab.click("Change: Which farm do you buy from?")
  reply(tab, farm)
  if miles is some(distance) { reply(tab, distance) }
}

pub fn trace_eggs(tab: BrowserTab) {
  for button in ["2. Trails", "Grown on our land", "Animals"] { tab.click(button) }
  reply(tab, "hens")
  tab.click("Ours, on our farm")
}

pub fn rename(tab: BrowserTab, farm: Str) {
  tab.click("1. Products")
  tab.type("Farm's name", farm)
  tab.press("enter")
}

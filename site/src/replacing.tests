// The questions that could erase an application, while another tab changes it.
import test_tabs { BrowserTab, open_tab }
import ./reading { list, tally, text_of, toggle, trace_eggs }

with test_tabs

const replace_it = "Replace this application?"
const same_farm = "Is this the same farm, or another?"

fn rename(tab: BrowserTab, name: Str) {
  tab.click("1. Products")
  tab.type("Farm's name", name)
  tab.press("enter")
}

test "a forgotten question doesn't erase the farm that another tab begins" {
  set_time_limit(120s)
  (first, second) = (open_tab("/"), open_tab("/"))
  first.click(each("New application", "Load the example"))
  expect first.is_visible(replace_it)

  for button in ["New application", "Replace it"] { second.click(button) }
  rename(second, "Dale Farm")
  list(second, "Eggs", "900")
  trace_eggs(second)
  second.click("3. Papers")
  toggle(second, "Animal health record")
  expect not first.is_visible(replace_it)
  for tab in [first, second] {
    expect text_of(tab, ".sign") == "Dale Farm" and tally(tab) == "1 of 1 received"
  }

  rename(first, "Birch Farm")
  expect first.is_visible(same_farm)
  toggle(second, "Animal health record")
  expect not first.is_visible(same_farm) and first.value("Farm's name") == "Dale Farm"
  for tab in [first, second] {
    expect text_of(tab, ".sign") == "Dale Farm" and tally(tab) == "0 of 1 received"
  }
}

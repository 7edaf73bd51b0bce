// The questions that could erase an application, while another tab changes it.
import json
import test_tabs { BrowserTab, css, open_tab }
import ./driving { list, rename, toggle, trace_eggs }
import ./reading { tally, text_of }
import ./rules/fixtures { apples_and_cider, cider_with_pears, eggs_and_salsa, named }
import ./rules/papers { to_bring }
import ./rules/review { review }
import ./rules/trail { first_blank }
import ./saves { open_with, save_elsewhere, saved_text }

with test_tabs

const replace_it = "Replace this application?"
const same_farm = "Is this the same farm, or another?"

test "a forgotten question doesn't erase the farm that another tab begins" {
  set_time_limit(120s)
  (first, second) = (open_tab("/"), open_tab("/"))
  first.click(each("New application", "Load the example"))
  expect first.is_visible(replace_it)

  for button in ["New application", "Replace it"] { second.click(button) }
  rename(second, "Dale Farm")
  list(second, "Eggs", "900")
  trace_eggs(second)
  second.click("3. Papers")
  toggle(second, "Animal health record")
  expect not first.is_visible(replace_it)
  for tab in [first, second] {
    tab.click("3. Papers")
    expect text_of(tab, ".sign") == "Dale Farm" and tally(tab) == "1 of 1 received"
  }

  rename(first, "Birch Farm")
  expect first.is_visible(same_farm)
  toggle(second, "Animal health record")
  expect not first.is_visible(same_farm) and first.value("Farm's name") == "Dale Farm"
  for tab in [first, second] {
    tab.click("3. Papers")
    expect text_of(tab, ".sign") == "Dale Farm" and tally(tab) == "0 of 1 received"
  }
}

// Each way to be asked, with a reply that changes the application.
table Asking      | reply: Str {
  new_application | "Replace it"
  example         | "Replace it"
  another_farm    | "Another farm"
  same_farm       | "Same farm"
}

fn ask(tab: BrowserTab, asking: Asking) {
  match asking {
    :new_application => tab.click("New application")
    :example => tab.click("Load the example")
    :another_farm | :same_farm => rename(tab, "Birch Farm")
  }
}

// There's one for each part of an application.
type Change = name | sales | source | answer | tick | everything

fn changed(change: Change) -> Application {
  var form = apples_and_cider()
  match change {
    :name => form = named(form, "Dale Farm")
    :sales => form.set_sales(1, 5)
    :source => form = cider_with_pears()
    :answer => form.answer(first_blank(1), :choice(:bought))
    :tick => form.set_received(to_bring(review(form).items)[0], true)
    :everything => form = eggs_and_salsa()
  }

  form
}

test "no reply touches an application that has changed since its question was asked" {
  set_time_limit(120s)
  (asking, is_heard) = (each(Asking.all), each(true, false))
  tab = open_tab("/")
  for change in Change.all {
    save_elsewhere(tab, apples_and_cider())
    ask(tab, asking)
    newer = changed(change)
    save_elsewhere(tab, newer, is_heard: is_heard)
    expect tab.is_visible(asking.reply) == not is_heard

    if not is_heard { tab.click(asking.reply) }
    expect tab.count(css("dialog")) == 0
    expect saved_text(tab) == json.encode(newer)
    if asking.reply != "Replace it" { expect tab.value("Farm's name") == newer.farm }
  }
}

test "a reply is acted on even if the last change couldn't be saved" {
  asking = each(Asking.all)
  tab = open_with(apples_and_cider())
  tab.set_storage_full(true)
  tab.click("3. Papers")
  toggle(tab, "Farm map")
  ask(tab, asking)
  tab.click(asking.reply)
  expect (text_of(tab, ".sign"), tab.count(css(".crate"))) == match asking {
    :new_application => ("Your farm", 0)
    :example => ("Crabtree Hill Orchard", 9)
    :another_farm => ("Birch Farm", 0)
    :same_farm => ("Birch Farm", 2)
  }
}

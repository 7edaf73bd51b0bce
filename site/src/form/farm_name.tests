import json
import test_tabs { css, open_tab }
import ../driving { example_all_ticked, list, rename, reply, trace_eggs }
import ../reading { tally, text_of }
import ../rules/application { Application }
import ../rules/fixtures { eggs_and_salsa, named }
import ../rules/sample { orchard }
import ../saves { open_with, save_elsewhere, saved, saved_text }

with test_tabs

const field = "Farm's name"

fn orchard_without_products() -> Application {
  var form = orchard()
  for product in orchard().products { _ = form.remove(product.id) }
  form
}

test "another farm's apples aren't approved on the last farm's answers" {
  tab = open_with(orchard_without_products())
  rename(tab, "Birch Farm")
  tab.click("Another farm")

  list(tab, "Apples", "900")
  for button in ["Trace them", "Grown on our land", "A crop"] { tab.click(button) }
  reply(tab, "apples")
  expect text_of(tab, ".stamp, #prompt, .sign")
    == "Unfinished | Whose land grew the apples? | Birch Farm"
}

const question = "Is this the same farm, or another?"

table Renaming       | before: Str | after: Str         | may_be_another: Bool {
  changed            | "Oak Farm"  | "Birch Farm"       | true
  lengthened         | "Oak Farm"  | "Oak Farms"        | true
  cleared            | "Oak Farm"  | ""                 | true
  blanked            | "Oak Farm"  | " "                | true
  recased            | "Oak Farm"  | "OAK FARM"         | false
  respaced           | "Oak Farm"  | " Oak\u{a0} Farm " | false
  first              | ""          | "Birch Farm"       | true
  first_after_spaces | " \u{a0}"   | "Birch Farm"       | true
  still_none         | ""          | " "                | false
}

test "a new name asks just when it could give one farm's answers to another" {
  set_time_limit(120s)
  var unanswered = Application()
  sample.enter(edit unanswered, "Apples", 900, [])
  var form = each(orchard_without_products(), unanswered)
  finishing_key = each("enter", "tab")

  tab = open_tab("/")
  for renaming in Renaming.all {
    form = named(form, renaming.before)
    save_elsewhere(tab, form)
    tab.click("1. Products")
    tab.type(field, "Half typed")
    tab.type(field, renaming.after)
    expect not tab.is_visible(question)

    tab.press(finishing_key)
    should_ask = renaming.may_be_another and form.answers.size > 0
    expect tab.is_visible(question) == should_ask

    // Nothing is saved while the question is open, and otherwise only the name is.
    tab.reload()
    if not should_ask { form = named(form, renaming.after) }
    expect saved_text(tab) == json.encode(form)
  }
}

test "a tab that's behind renames nothing unasked, whatever it takes the application to be" {
  set_time_limit(120s)
  shown = each(Application(), Application(farm: "Oak Farm"), named(orchard(), "Oak Farm"))
  newest = named(eggs_and_salsa(), each("", "Dale Farm"))
  tab = open_with(shown)
  tab.click("1. Products")
  save_elsewhere(tab, newest, is_heard: false)
  rename(tab, "OAK FARM")
  expect saved(tab) == newest
}

test "the same farm keeps everything under its new name, and another begins blank" {
  tab = open_tab("/")
  rename(tab, "CRABTREE HILL ORCHARD")
  expect not tab.is_visible(question)

  rename(tab, "Crabtree Hill Farm")
  if each(true, false) { tab.click("Same farm") } else { tab.press("escape") }
  expect saved(tab) == named(orchard(), "Crabtree Hill Farm")
  expect text_of(tab, ".total, .sign") == "9 products, $48,000 in all | Crabtree Hill Farm"

  tab.click("Remove Peaches")
  expect tab.is_visible("Undo")
  rename(tab, "Birch Farm")
  expect tab.has_text(css("dialog"), "That erases the products and answers of Crabtree Hill Farm.")
  tab.click("Another farm")
  expect saved(tab) == Application(farm: "Birch Farm")
  expect tab.value(field) == "Birch Farm" and tab.is_visible("Nothing is listed yet.")
  expect not tab.is_visible("Undo")
}

test "a reload shows the old name until the question is answered" {
  tab = open_tab("/")
  rename(tab, "Birch Farm")
  tab.reload()
  expect text_of(tab, ".sign") == "Crabtree Hill Orchard"
  tab.click("1. Products")
  expect tab.value(field) == "Crabtree Hill Orchard"
}

test "a first name is saved letter by letter and asks nothing, until an answer is given" {
  var form = Application()
  sample.enter(edit form, "Eggs", 900, [])
  tab = open_with(form)
  tab.click("1. Products")
  for letter in ["o", "a", "k"] { tab.press_in(field, letter) }
  expect saved(tab) == named(form, "oak")
  tab.press("enter")
  expect not tab.is_visible(question)

  trace_eggs(tab)
  rename(tab, "oaks")
  expect tab.is_visible(question)
}

test "a new application asks if it's first named after its eggs are traced" {
  tab = open_with(Application())
  tab.click("1. Products")
  list(tab, "Eggs", "900")
  trace_eggs(tab)
  rename(tab, "Dale Farm")
  expect tab.is_visible(question) and saved(tab)?.farm == ""
}

test "a farm that's named after its name was cleared doesn't get its ticks unasked" {
  set_time_limit(120s)
  tab = example_all_ticked()
  rename(tab, "")
  tab.click("Same farm")
  rename(tab, "Dale Farm")
  expect tab.is_visible(question)
  expect text_of(tab, "dialog p")
    == "This application has answers, but no name. Another farm begins a blank application. That erases the products and answers that are here now."

  if each(true, false) {
    tab.click("Another farm")
    expect saved(tab) == Application(farm: "Dale Farm")
  } else {
    tab.click("Same farm")
    tab.click("3. Papers")
    expect tally(tab) == "5 of 5 received" and text_of(tab, ".sign") == "Dale Farm"
  }
}

test "leaving the step finishes the typing, even if the field keeps the focus" {
  tab = open_tab("/")
  tab.click("1. Products")
  tab.type(field, "Birch Farm")
  if each(true, false) { tab.click("2. Trails") } else { tab.fire_event("Trace them", "click") }
  tab.click("Another farm")
  expect saved(tab) == Application(farm: "Birch Farm")
}

test "the question can't rename or erase an application that another tab has begun" {
  (first, second) = (open_tab("/"), open_tab("/"))
  rename(first, "Birch Farm")
  expect first.is_visible(question)
  rename(second, "Two Goats")
  second.click("Another farm")
  expect not first.is_visible(question) and first.value(field) == "Two Goats"
  expect saved(first) == Application(farm: "Two Goats")
}

test "a first name that's half typed doesn't take over a farm that another tab loads" {
  (first, second) = (open_with(Application()), open_tab("/"))
  first.click("1. Products")
  first.type(field, "Bir")
  second.click("Load the example")
  second.click("Replace it")
  first.type(field, "Birch Farm")
  first.press("enter")
  expect first.is_visible(question) and saved(first) == orchard()
}

// Ticking off the papers as they come in.
import json
import test_tabs { BrowserTab, css, open_blank_tab, open_tab }
import ../driving { list, pick, reply, toggle, trace_eggs }
import ../reading { owed, shares_shown, text_of, ticks }
import ../rules/application { Application }
import ../rules/fixtures { apples_and_cider, eggs_and_salsa, named }
import ../rules/papers { Paper, to_bring }
import ../rules/review { review }
import ../rules/sample { enter, orchard }
import ../saves { open_with, save_elsewhere, saved_text }

with test_tabs

fn example_with_two_ticked() -> BrowserTab {
  tab = open_tab("/")
  tab.click("3. Papers")
  toggle(tab, "Farm map")
  toggle(tab, "Home kitchen permit")
  tab
}

const two_of_five = "2 of 5 received | Farm map | Home kitchen permit"

test "a tick changes only its box and the count, and shows after a reload and in another tab" {
  first = open_tab("/")
  first.click("3. Papers")
  expect ticks(first) == "0 of 5 received"
  expect first.texts(css(".paper label")) == List.filled(5, "Received")
  the_rest = ".paper :is(h3, .reason), .standings, figure"
  before = text_of(first, the_rest)

  toggle(first, "Farm map")
  toggle(first, "Home kitchen permit")
  expect ticks(first) == two_of_five and text_of(first, the_rest) == before

  first.reload()
  second = open_tab("/")
  for tab in [first, second] {
    tab.click("3. Papers")
    expect ticks(tab) == two_of_five and text_of(tab, the_rest) == before
    expect shares_shown(tab) == ["25% $12,000", "32% $15,500", "14% $6,500", "29% $14,000"]
  }

  toggle(second, "Farm map")
  for tab in [first, second] { expect ticks(tab) == "1 of 5 received | Home kitchen permit" }
}

test "a paper that joins the list is unticked" {
  tab = example_with_two_ticked()
  tab.click("2. Trails")
  tab.click("We did, on our own press")
  tab.click("3. Papers")
  expect tab.is_visible("Juice processor's license")
  expect ticks(tab) == "2 of 6 received | Farm map | Home kitchen permit"
}

test "a ticked paper's reason leads to its answer, and its tick only counts while it's listed" {
  tab = open_tab("/")
  tab.click("3. Papers")
  toggle(tab, "Dairy plant license")
  tab.click(css(".paper:nth-child(4) .reason"))
  tab.click("Another creamery")
  reply(tab, "Two Rivers")
  tab.click("3. Papers")
  expect ticks(tab) == "0 of 5 received"

  tab.click("2. Trails")
  tab.click("Change: Who made the cheddar?")
  tab.click("We did, in our own creamery")
  tab.click("3. Papers")
  expect ticks(tab) == "1 of 5 received | Dairy plant license"
}

test "a box is unticked when another answer comes to call for its paper" {
  tab = example_with_two_ticked()
  tab.click(css(".paper:nth-child(2) .reason", showing: "peaches"))
  tab.click("Land that we own")
  tab.click("3. Papers")
  expect tab.count(css(".paper:first-child .reason")) == 2
  expect ticks(tab) == "1 of 5 received | Home kitchen permit"
}

test "a finger ticks a paper by its box or its word, and a quick second press unticks it" {
  tab = open_blank_tab()
  tab.add_touch_screen()
  tab.resize(360, 740)
  tab.visit("/")
  tab.click("3. Papers")
  tab.tap("Received: Farm map")
  tab.tap(css(".paper:nth-child(3) label span"))
  expect ticks(tab) == two_of_five
  expect tab.bounding_boxes(css(".paper label")).all(label => label.height >= 44.0)

  tab.double_click("Received: Signed lease")
  expect ticks(tab) == two_of_five
}

test "the count agrees with the boxes when a tick can't be saved" {
  tab = example_with_two_ticked()
  tab.set_storage_full(true)
  toggle(tab, "Signed lease")
  expect ticks(tab) == "3 of 5 received | Farm map | Signed lease | Home kitchen permit"
}

fn enter_on_first_step(tab: BrowserTab, field: Str, text: Str) {
  tab.click("1. Products")
  tab.type(field, text)
  tab.press("enter")
}

const all_three = "3 of 3 received | Farm map | Animal health record | Home kitchen permit"

fn hill_farm_ticked_by_keyboard() -> BrowserTab {
  tab = example_with_two_ticked()
  tab.click("New application")
  tab.click("Replace it")
  tab.type("Farm's name", "Hill Farm")
  list(tab, "Eggs", "9000")
  list(tab, "Jam", "1000")
  tab.click("3. Papers")
  expect ticks(tab) == "" and tab.is_visible("No answer so far calls for a paper.")

  trace_eggs(tab)
  pick(tab, "Jam")
  for button in ["Made from what we grow or raise", "Preserves or baking", "Our home kitchen"] {
    tab.click(button)
  }

  reply(tab, "plums")
  for button in ["Land that we own", "We do", "No, it's all ours", "3. Papers"] {
    tab.click(button)
  }

  expect ticks(tab) == "0 of 3 received"

  // Each box is followed by its paper's one reason.
  tab.focus("Print")
  for _ in 0..3 {
    for key in ["tab", "space", "tab"] { tab.press(key) }
  }

  expect ticks(tab) == all_three
  tab
}

test "ticks that were made by keyboard outlast a product's new name and sales" {
  set_time_limit(120s)
  tab = hill_farm_ticked_by_keyboard()
  enter_on_first_step(tab, "Name of Jam", "Plum jam")
  enter_on_first_step(tab, "Sales of Plum jam", "1500")
  tab.click("3. Papers")
  expect tab.is_visible("Plum jam, $1,500. Made from our own. Approved.")
  expect ticks(tab) == all_three
}

test "the same farm keeps its ticks, but another farm and the example begin with none" {
  set_time_limit(120s)
  tab = hill_farm_ticked_by_keyboard()
  enter_on_first_step(tab, "Farm's name", "Hilltop Farm")
  tab.click("Same farm")
  tab.click("3. Papers")
  expect ticks(tab) == all_three

  enter_on_first_step(tab, "Farm's name", "Dale Farm")
  tab.click("Another farm")
  list(tab, "Eggs", "9000")
  trace_eggs(tab)
  tab.click("3. Papers")
  expect ticks(tab) == "0 of 1 received"

  toggle(tab, "Animal health record")
  expect ticks(tab) == "1 of 1 received | Animal health record"
  for button in ["Load the example", "Replace it", "3. Papers"] { tab.click(button) }
  expect ticks(tab) == "0 of 5 received"
}

test "the boxes are cleared when another tab begins an application with the same papers" {
  (first, second) = (example_with_two_ticked(), open_tab("/"))
  second.click("Load the example")
  second.click("Replace it")
  expect ticks(first) == "0 of 5 received"
}

fn set_received(edit form: Application, paper: Paper, is_received: Bool) {
  listed = to_bring(review(form).items).first_where(it => it.paper == paper)
  form.set_received(listed else panic("the paper isn't listed"), is_received)
}

test "a tab that hasn't heard of another farm's application can't tick or untick its papers" {
  (shown_farm, next_farm) = each(("Hill Farm", "Dale Farm"), ("Hill Farm", ""), ("", ""))
  var shown = named(apples_and_cider(), shown_farm), next = named(eggs_and_salsa(), next_farm)
  was_ticked = each(false, true)
  set_received(edit shown, :farm_map, was_ticked)
  set_received(edit next, :farm_map, was_ticked)

  tab = open_with(shown)
  tab.click("3. Papers")
  save_elsewhere(tab, next, is_heard: false)
  toggle(tab, "Farm map")
  expect saved_text(tab) == json.encode(next)
  expect ticks(tab) == if was_ticked { "1 of 5 received | Farm map" } else { "0 of 5 received" }
}

test "nor can it tick a blank application, which any farm may take over without being asked" {
  blank = Application(farm: orchard().farm)
  tab = open_tab("/")
  tab.click("3. Papers")
  save_elsewhere(tab, blank, is_heard: false)
  toggle(tab, "Farm map")
  expect saved_text(tab) == json.encode(blank)
}

test "a tick keeps what another tab has just ticked and answered for the same farm" {
  var newer = orchard()
  set_received(edit newer, :home_kitchen_permit, true)
  set_received(edit newer, :farm_map, each(false, true))
  enter(edit newer, "Perry", 500, [:choice(:made), :choice(:pressed), :choice(:own_press)])

  tab = open_tab("/")
  tab.click("3. Papers")
  save_elsewhere(tab, newer, is_heard: false)
  toggle(tab, "Farm map")
  expect ticks(tab) == "2 of 6 received | Farm map | Home kitchen permit"
}

test "a tick doesn't cover an answer that its tab hasn't shown" {
  var newer = orchard()
  enter(edit newer, "Melons", 500, [:choice(:bought), :choice(:farm), :name("Voss Farm")])

  tab = open_tab("/")
  tab.click("3. Papers")
  save_elsewhere(tab, newer, is_heard: false)
  toggle(tab, "Letter from the other farm")
  expect ticks(tab) == "0 of 5 received"
  expect owed(tab) == ["Which farm do you buy from? “Voss Farm” For the melons. Still owed"]
}

test "a farm that has no name can have its papers ticked" {
  tab = open_with(apples_and_cider())
  tab.click("3. Papers")
  toggle(tab, "Farm map")
  expect ticks(tab) == "1 of 2 received | Farm map"
}

import test_tabs { BrowserTab, css, open_tab, role }
import ../driving {
  add_source, buy_from_voss, fill_in_source, list, new_application, on_last_step, pick, reply,
}
import ../reading { papers, shares_shown, standings, text_of }
import ../rules/application { Application }
import ../rules/fixtures { apples_and_cider, cider_with_pears }
import ../rules/sample { enter }
import ../saves { open_with, save_elsewhere }

with test_tabs

fn open_cider(form: Application) -> BrowserTab {
  tab = open_with(form)
  pick(tab, "Cider")
  tab
}

test "another source is offered just once a product has named its first" {
  tab = open_tab("/")
  for (product, is_offered) in [
    ("Sweet cider", false), ("Sweet corn", false), ("Cheddar", true), ("Apple pies", true),
  ] {
    pick(tab, product)
    expect tab.is_visible("Add another source") == is_offered
  }
}

test "a neighbor's pears make their part of the cider resale" {
  tab = open_cider(apples_and_cider())
  add_source(tab, "pears", "25")
  buy_from_voss(tab)
  expect on_last_step(tab, standings) == ["Approved", "Apples, Cider"]
  expect shares_shown(tab) == ["20% $2,000", "0% $0", "60% $6,000", "20% $2,000"]
  expect on_last_step(tab, papers)
    == ["Farm map", "Juice processor's license", "Letter from the other farm"]
  expect tab.count(css(".crate")) == 2
  (crate, bought) =
    (tab.bounding_box(css(".crate.shade-made")), tab.bounding_box(css(".crate .shade-bought")))
  expect bought.width == crate.width and (bought.height / crate.height - 0.25).abs() < 0.002

  tab.click("Change the source: pears")
  expect tab.value("Which crop?") == "pears" and tab.value("Percentage") == "25"
  fill_in_source(tab, "pears", "26")
  expect on_last_step(tab, standings) == ["Approved", "Apples", "Over the limit", "Cider"]
  expect text_of(tab, ".notes p")
    == "Over the limit. Someone else grew the pears. From Voss Farm, 9 miles away. $2,080 of its $8,000 is bought in."
  expect tab.has_text(css(".summary"), "Dropping $100 of it")
}

test "an untold source leaves the cider unfinished, and a wholesaler's rules it out" {
  tab = open_cider(cider_with_pears())
  approved = tab.screen()
  add_source(tab, "quinces", "5")
  expect text_of(tab, ".stamp, #prompt") == "Unfinished | Whose land grew the quinces?"
  expect shares_shown(tab)[..2] == ["0% $0", "80% $8,000"]

  tab.click("Change: Who do you buy from? (pears)")
  tab.click("A wholesaler or an auction")
  expect text_of(tab, ".stamp") == "Not allowed"
  expect shares_shown(tab)[..2] == ["80% $8,000", "0% $0"]
  expect on_last_step(tab, papers) == ["Farm map"]

  tab.click("Change: Who do you buy from? (pears)")
  tab.click("The farm that produced it")
  tab.click("Remove the source: quinces")
  expect tab.screen() == approved
}

test "a source is refused with the reason" {
  tab = open_cider(cider_with_pears())
  tab.click("Add another source")
  for (name, percent, reason) in [
    ("Pear", "5", "That's already a source of the cider."),
    ("apples", "5", "That's already a source of the cider."),
    (" ", "5", "Give the source a name."),
    ("quinces", "0", "A source has to be at least 1%."),
    ("quinces", "2.5", "Give a whole percentage."),
    ("quinces", "75", "That would leave the apples under 1%. Give 74% at most."),
  ] {
    fill_in_source(tab, name, percent)
    expect text_of(tab, ".source h3, .problem") == "Apples, 75% | Pears, 25% | {reason}"
  }

  fill_in_source(tab, "quinces", "74%")
  expect text_of(tab, ".source h3") == "Apples, 1% | Pears, 25% | Quinces, 74%"
  add_source(tab, "plums", "1")
  expect text_of(tab, ".problem")
    == "That would leave the apples under 1%. Lower or remove another source first."
}

test "a source that's renamed or removed leaves its answers with its crop" {
  tab = open_cider(cider_with_pears())
  tab.click("Change the source: pears")
  fill_in_source(tab, "plums", "25")
  expect text_of(tab, ".source h3, #prompt")
    == "Apples, 75% | Plums, 25% | Whose land grew the plums?"

  tab.click("Remove the source: plums")
  expect shares_shown(tab) == ["0% $0", "0% $0", "80% $8,000", "20% $2,000"]
  expect on_last_step(tab, papers) == ["Farm map", "Juice processor's license"]
  add_source(tab, "Pear", "10")
  expect text_of(tab, ".stamp, #prompt") == "Approved" and shares_shown(tab)[0] == "8% $800"
}

test "yogurt blends crops and herds, and honey shares its bees" {
  var form = Application()
  enter(edit form, "Yogurt", 2_000, [
    :choice(:made), :choice(:cultured), :choice(:own_creamery), :name("cows"), :choice(:own_herd),
  ])
  tab = open_with(form)
  add_source(tab, "strawberries", "10")
  buy_from_voss(tab)
  add_source(tab, "bees", "5", is_herd: true)
  tab.click("Ours, boarded elsewhere")
  expect on_last_step(tab, standings) == ["Approved", "Yogurt"]
  expect shares_shown(tab) == ["10% $200", "0% $0", "90% $1,800", "0% $0"]
  expect on_last_step(tab, papers) == [
    "Animal health record",
    "Boarding agreement",
    "Dairy plant license",
    "Letter from the other farm",
  ]

  tab.click("1. Products")
  list(tab, "Honey", "500")
  for button in ["Trace them", "Grown on our land", "Animals"] { tab.click(button) }
  tab.type(css("#current"), "be")
  tab.click(role(:option, "bees"))
  expect text_of(tab, ".shared") == "Shared with the yogurt"
  expect on_last_step(tab, standings) == ["Approved", "Yogurt, Honey"]
  expect shares_shown(tab) == ["8% $200", "0% $0", "72% $1,800", "20% $500"]
}

test "a half-typed source outlasts a look at another product, until it's given up" {
  tab = open_cider(apples_and_cider())
  tab.click("Add another source")
  expect tab.is_focused("Which crop?")
  tab.click("Animals")
  tab.type("Which animals?", "bee")
  tab.type("Percentage", "3")
  pick(tab, "Apples")
  tab.click("Add another source")
  expect tab.value("Which crop?") == ""

  pick(tab, "Cider")
  tab.click("Add another source")
  expect tab.value("Which animals?") == "bee" and tab.value("Percentage") == "3"
  tab.click("Leave it as it was")
  tab.click("Add another source")
  expect tab.value("Which crop?") == "" and tab.value("Percentage") == ""
}

test "another tab's change drops a half-typed source that's left, unless it's typed in again" {
  set_time_limit(120s)
  is_typed_again = each(true, false)
  tab = open_cider(apples_and_cider())
  for button in ["Add another source", "Animals"] { tab.click(button) }
  tab.type("Which animals?", "bee")
  save_elsewhere(tab, cider_with_pears())
  expect tab.value("Which animals?") == "bee"
  if is_typed_again { tab.type("Percentage", "3") }

  for product in ["Apples", "Cider"] { pick(tab, product) }
  tab.click("Add another source")
  if is_typed_again {
    expect tab.value("Which animals?") == "bee" and tab.value("Percentage") == "3"
  } else {
    expect tab.value("Which crop?") == ""
  }
}

test "two tabs can't overfill a product between them, or bring back a removed source" {
  first = open_cider(apples_and_cider())
  second = open_tab("/")
  pick(second, "Cider")
  first.click("Add another source")
  add_source(second, "pears", "60")
  fill_in_source(first, "quinces", "40")
  expect text_of(first, ".problem") == "That would leave the apples under 1%. Give 39% at most."

  first.click("Change the source: pears")
  second.click("Remove the source: pears")
  expect text_of(first, ".stamp, #prompt") == "Approved"
}

test "a crop that's changed to a herd is asked about afresh, and leaves no paper behind" {
  set_time_limit(120s)
  tab = new_application()
  list(tab, "Candles", "1000")
  for button in [
    "Trace them",
    "Made from what we grow or raise",
    "Something else",
    "We do",
    "Animals",
  ] {
    tab.click(button)
  }

  reply(tab, "bees")
  tab.click("Ours, on our farm")
  add_source(tab, "lavender", "20")
  buy_from_voss(tab)
  expect text_of(tab, ".stamp") == "Approved" and shares_shown(tab)[0] == "20% $200"

  tab.click("Change the source: lavender")
  tab.click("Animals")
  fill_in_source(tab, "goats", "20")
  expect text_of(tab, ".stamp, #prompt") == "Unfinished | Whose goats are they?"
  tab.click("Ours, boarded elsewhere")
  expect text_of(tab, ".stamp") == "Approved" and shares_shown(tab)[0] == "0% $0"
  expect on_last_step(tab, papers)
    == ["Animal health record", "Boarding agreement", "Account of how it's made"]
}

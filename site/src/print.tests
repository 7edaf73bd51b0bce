// The last step on paper, which is what the grower takes home.
import test_tabs { BrowserTab, css, open_tab }
import ./driving { buy_corn_from, example_all_ticked, toggle }
import ./printer { Printer }
import ./reading { owed, shares_shown, text_of, ticks }
import ./rules/application { Application }
import ./rules/fixtures { apples_and_cider, blend_in, from_voss }
import ./rules/sample { enter, orchard }
import ./saves { open_with }

with test_tabs

// The pixels between the margins of a sheet of A4.
const portrait = 718
const landscape = 1047

fn print(tab: BrowserTab, width: Int = portrait) {
  tab.click("3. Papers")
  tab.click("Print")
  tab.resize(width, portrait + landscape - width)
  tab.set_printing(true)
}

type FakePrinter {}

FakePrinter is Printer {
  fn print(self) {}
}

test "Print opens the print dialog" with Printer = FakePrinter {} {
  tab = open_tab("/")
  tab.click("3. Papers")
  expect Printer.print.calls.size == 0
  tab.click("Print")
  expect Printer.print.calls.size == 1
}

test "the printout has each paper, its reasons, the standings and the stall" {
  tab = open_tab("/")
  print(tab)
  expect text_of(tab, ".caution")
    == "This list may change, since we haven't finished tracing the sweet cider, peaches and cheddar."
  expect tab.texts(css(".paper :is(h3, .detail, .reason)")) == [
    "Farm map",
    "With each crop's fields or blocks marked.",
    "Whose land grew the apples? “Land that we own” For the apples, apple butter and apple pies.",
    "Signed lease",
    "For this season, saying who does the work.",
    "Whose land grew the peaches? “Land that we lease” For the peaches.",
    "Whose land grew the cherries? “Land that we lease” For the sour cherries.",
    "Home kitchen permit",
    "One covers all that's cooked there.",
    "Whose kitchen cooked the apple butter? “Our home kitchen” For the apple butter.",
    "Whose kitchen cooked the apple pies? “Our home kitchen” For the apple pies.",
    "Dairy plant license",
    "For your own creamery.",
    "Who made the cheddar? “We did, in our own creamery” For the cheddar.",
    "Letter from the other farm",
    "One from each, saying what it produces for you.",
    "Which farm tends the cherries? “Voss Farm” For the sour cherries.",
    "Which farm do you buy from? “Dunmore Farm” For the sweet corn.",
  ]
  expect tab.texts(css(".standings > *")) == [
    "Approved", "Apples, Apple butter, Apple pies",
    "Unfinished", "Sweet cider, Peaches, Cheddar",
    "Over the limit", "Sour cherries, Sweet corn",
    "Not allowed", "Maple syrup",
  ]
  expect text_of(tab, ".sign") == "Crabtree Hill Orchard"
  expect text_of(tab, ".headline") == "Too much of this stall is bought in"
  expect tab.texts(css(".crate b")).size == 9 and tab.texts(css("footer li")).size == 5
  expect text_of(tab, ".notes h3") == "1 Sour cherries | 2 Maple syrup | 3 Sweet corn"
  expect shares_shown(tab) == ["25% $12,000", "32% $15,500", "14% $6,500", "29% $14,000"]
}

test "the printout has the count, and one box beside each paper" {
  tab = open_tab("/")
  tab.click("3. Papers")
  toggle(tab, "Farm map")
  toggle(tab, "Home kitchen permit")
  expect tab.is_visible("Received")
  print(tab, width: each(portrait, landscape))
  expect ticks(tab) == "2 of 5 received | Farm map | Home kitchen permit"

  // Beside an empty box, the word could be misread.
  expect not tab.is_visible("Received")

  (boxes, titles) = (tab.bounding_boxes(css(".paper input")), tab.bounding_boxes(css(".paper h3")))
  expect boxes.size == 5
  for i, box in boxes {
    expect box.x + box.width < titles[i].x and titles[i].y < box.y < titles[i].y + titles[i].height
  }
}

test "the printed list has the name that's on the sign, above it" {
  form = each(orchard(), apples_and_cider(), only_resale_from_a_wholesaler())
  tab = open_with(form)
  expect not tab.is_visible(css("section .farm-name"))
  print(tab)
  expect text_of(tab, "section .farm-name") == text_of(tab, ".sign")
  expect text_of(tab, ".sign") == if form.farm == "" { "Your farm" } else { form.farm }

  name = tab.bounding_box(css(".farm-name"))
  expect name.y + name.height <= tab.bounding_box(css(".papers:has(li), section .lede")).y
}

// It needs no papers, so there's no count.
fn only_resale_from_a_wholesaler() -> Application {
  var form = Application(farm: "Hill Farm")
  enter(edit form, "Limes", 500, [:choice(:bought), :choice(:wholesaler)])
  form
}

test "the printout marks what's still owed" {
  tab = example_all_ticked()
  buy_corn_from(tab, "Hollis Farm", miles: "20")
  print(tab)
  expect text_of(tab, ".tally") == "4 of 5 received"
  expect not tab.is_checked("Received: Letter from the other farm")
  expect owed(tab) == ["Which farm do you buy from? “Hollis Farm” For the sweet corn. Still owed"]
}

test "the printout leaves out the controls, and the screen gets them back" {
  controls: List<Text> = [
    "Load the example", "New application", "1. Products", "Print", "Go on tracing", "Undo",
  ]
  tab = open_tab("/")
  tab.click("1. Products")
  tab.click("Remove Peaches")
  print(tab)
  expect controls.filter(control => tab.is_visible(control)) == []
  tab.set_printing(false)
  expect controls.filter(control => tab.is_visible(control)) == controls
}

test "a long list with long names fits the sheet, above the stall" {
  var form = Application(farm: "Longmeadow".repeat(12))
  for n in 1..=30 {
    enter(edit form, "Heirloom{"squash".repeat(n)}", 100 * n, [
      :choice(:bought),
      :choice(:farm),
      :name("Upper{"valley".repeat(n)}"),
      :number(n),
    ])
  }

  tab = open_with(form)
  print(tab, width: each(portrait, landscape))
  expect not tab.overflows_horizontally(css("html"))

  (list, stall) = (tab.bounding_box(css("main > section")), tab.bounding_box(css("figure")))
  expect list.y + list.height <= stall.y
  reasons = tab.bounding_boxes(css(".reason"))
  expect reasons.size == 30
  expect reasons.all(reason => reason.y + reason.height <= list.y + list.height)
}

test "a product that's partly bought has one crate, shaded in proportion, on paper too" {
  var form = Application()
  enter(edit form, "Peaches", 4_500, [
    :choice(:grown), :choice(:from_crop), :name("peaches"), :choice(:own_land), :choice(:own_work),
    :choice(:some_top_up), :number(15), :choice(:top_up_farm), :name("Voss Farm"), :number(9),
  ])
  tab = open_with(form)
  if each(true, false) { print(tab) }

  crate = tab.bounding_box("Peaches, $4,500. Grown here, with $675 bought in. Approved.")
  bought = tab.bounding_box(css(".crate.shade-grown .shade-bought"))
  expect (bought.width * bought.height / (crate.width * crate.height) - 0.15).abs() < 0.002
  expect tab.count(css(".crate")) == 1
}

test "a note that names many sources doesn't make the stall taller than a sheet" {
  var form = apples_and_cider()
  for n in 1..=20 { blend_in(edit form, 2, "pear {n}", 4, from_voss) }
  enter(edit form, "Limes", 500, [:choice(:bought), :choice(:wholesaler)])
  tab = open_with(form)
  print(tab, width: landscape)
  expect tab.has_text(css(".notes"), "Someone else grew the pear 20.")
  expect tab.bounding_box(css(".pile")).height < F64(portrait) / 2.0
}

import test_tabs { BrowserTab, css, role }
import ../driving { add_source, buy_from_voss, list, new_application, on_last_step, pick, reply }
import ../reading { papers, shares_shown, standings, text_of }
import ../rules/application { Application }
import ../rules/fixtures {
  all_ours, apples_and_cider, blend_in, cider_with_pears, eggs_and_salsa, from_voss, retell,
}
import ../rules/questions { Answer, Blank }
import ../rules/sample { enter }
import ../saves { open_with, save_elsewhere }

with test_tabs

test "any source can be answered first, and its questions then follow on" {
  var form = apples_and_cider()
  blend_in(edit form, 2, "pears", 25, [])
  blend_in(edit form, 2, "quinces", 5, [])
  tab = open_with(form)
  expect text_of(tab, ".source h3") == "Apples, 70% | Pears, 25% | Quinces, 5%"
  expect text_of(tab, "#prompt") == "Whose land grew the pears?"

  tab.click("Answer: Whose land grew the quinces?")
  tab.click("Someone else's")
  tab.click("A wholesaler or an auction")
  expect text_of(tab, ".stamp, #prompt, .ruling h3")
    == "Not allowed | Whose land grew the pears? | Bought in"
}

test "two sources from one farm share its distance, and the papers tell them apart" {
  tab = open_with(eggs_and_salsa())
  tab.click("3. Papers")
  expect tab.texts(css(".paper:last-child .reason")) == [
    "Which farm grew the extra tomatoes? “Voss Farm” For the salsa.",
    "Which farm do you buy from? (peppers) “Voss Farm” For the salsa.",
  ]
  tab.click(css(".paper:last-child .reason:last-child"))
  expect text_of(tab, "#prompt") == "Which farm do you buy from?"

  tab.click(css(".trail li:has(.question) + li button"))
  expect text_of(tab, "#prompt") == "How many miles is Voss Farm from the market?"
  reply(tab, "12")
  expect tab.texts(css(".answer")).count(answer => answer == "12 miles") == 2
}

test "pooled salsa keeps its three sources, and is wholly resale" {
  tab = open_with(eggs_and_salsa())
  pick(tab, "Salsa")
  expect shares_shown(tab) == ["4% $391", "0% $0", "6% $610", "90% $9,000"]
  tab.click("Change: Whose kitchen cooked the salsa?")
  tab.click("A co-packer's")
  reply(tab, "Kessler's")
  tab.click("No, it's pooled")
  tab.click("Yes, it can name them")
  expect text_of(tab, ".source h3") == "Tomatoes, 60% | Peppers, 30% | Onions, 10%"
  expect on_last_step(tab, standings) == ["Approved", "Eggs, Salsa"]
  expect shares_shown(tab) == ["10% $1,001", "0% $0", "0% $0", "90% $9,000"]
}

test "added sources are set aside while the cider is bought in, and then return" {
  tab = open_with(cider_with_pears())
  pick(tab, "Cider")
  blended = text_of(tab, ".trail, figure")
  tab.click("Change: How do you come by the cider?")
  tab.click("Bought in")
  tab.click("The farm that produced it")
  reply(tab, "Dunmore Farm")
  reply(tab, "14")
  expect shares_shown(tab)[0] == "80% $8,000"
  expect tab.texts(css(".set-aside p")) == [
    "What sort of product is it? Cider or juice",
    "Who pressed the cider? We did, on our own press",
    "Which crop is behind the cider? apples",
    "What else goes into the cider? pears, 25% Remove",
  ]
  expect text_of(tab, ".notes p")
    == "Over the limit. Bought ready to sell. From Dunmore Farm, 14 miles away. All $8,000 is bought in."
  tab.click("3. Papers")
  expect text_of(tab, ".reason b") == "“Land that we own” | “Dunmore Farm”"

  tab.click("2. Trails")
  tab.click("Change: How do you come by the cider?")
  tab.click("Made from what we grow or raise")
  expect text_of(tab, ".trail, figure") == blended
}

test "the first source can't be renamed to one that was added" {
  tab = open_with(cider_with_pears())
  pick(tab, "Cider")
  tab.click("Change: Which crop is behind the cider?")
  tab.type(css("#current"), "Pear")
  if each(true, false) { tab.press("enter") } else { tab.click(role(:option, "pears")) }
  expect text_of(tab, ".problem") == "That's already a source of the cider."

  reply(tab, "plums")
  expect text_of(tab, ".source h3") == "Plums, 75% | Pears, 25%"
}

// The form refuses that name, but a tab that's behind can give it.
test "an added source is set aside while the trail comes back to it as the first" {
  var form = apples_and_cider()
  naming = Blank { subject: :product(2), question: :crop_name }
  form.answer(naming, :name("plums"))
  blend_in(edit form, 2, "Apple", 30, [])
  form.answer(naming, :name("apples"))

  tab = open_with(form)
  pick(tab, "Cider")
  expect text_of(tab, ".stamp, .source h3") == "Approved"
  expect tab.texts(css(".set-aside s")).last() == "Apple, 30%"

  tab.click("Add another source")
  tab.type("Percentage", "70")
  reply(tab, "pears")
  expect text_of(tab, ".problem")
    == "That would leave the apples under 1%, counting what's set aside. Give 69% at most."
  tab.click("Remove the source: Apple")
  tab.click("Add another source")
  tab.click("Continue")
  expect text_of(tab, ".source h3") == "Apples, 30% | Pears, 70%"
}

fn make_it(tab: BrowserTab, sort: Str) {
  tab.click("Change: What sort of product is it?")
  tab.click(sort)
}

fn sources_set_aside(tab: BrowserTab) -> List<Text> { tab.texts(css(".set-aside p:has(button) s")) }

// A cider of $1,000 that's 30% bought pears, and nothing else.
fn lone_cider() -> Application {
  var form = Application()
  pressed: List<Answer> = [:choice(:made), :choice(:pressed), :choice(:own_press), :name("apples")]
  enter(edit form, "Cider", 1_000, pressed + all_ours)
  blend_in(edit form, 1, "pears", 30, from_voss)
  form
}

test "a cider's pears stay out of the cheese that it becomes, and the cheese's goats out of it" {
  set_time_limit(120s)
  tab = open_with(lone_cider())
  expect text_of(tab, ".stamp") == "Over the limit" and shares_shown(tab)[0] == "30% $300"

  make_it(tab, "Cheese or dairy")
  tab.click("We did, in our own creamery")
  reply(tab, "cows")
  tab.click("Ours, on our farm")
  expect text_of(tab, ".stamp") == "Approved" and shares_shown(tab)[0] == "0% $0"
  expect sources_set_aside(tab) == ["pears, 30%"]
  expect on_last_step(tab, papers) == ["Animal health record", "Dairy plant license"]

  add_source(tab, "goats", "80", is_herd: true)
  tab.click("Ours, boarded elsewhere")
  expect on_last_step(tab, papers)
    == ["Animal health record", "Boarding agreement", "Dairy plant license"]

  make_it(tab, "Cider or juice")
  expect text_of(tab, ".stamp, #prompt") == "Over the limit" and shares_shown(tab)[0] == "30% $300"
  expect sources_set_aside(tab) == ["goats, 80%"]

  make_it(tab, "Preserves or baking")
  tab.click("Our home kitchen")
  expect shares_shown(tab)[0] == "30% $300"

  make_it(tab, "Cheese or dairy")
  expect text_of(tab, ".source h3") == "Cows, 20% | Goats, 80%"
  tab.click("Remove the source: goats")
  expect on_last_step(tab, papers) == ["Animal health record", "Dairy plant license"]
  expect sources_set_aside(tab) == ["pears, 30%"]
}

test "a yogurt's strawberries are set aside when another question names the same goats" {
  set_time_limit(120s)
  tab = new_application()
  list(tab, "Yogurt", "1000")
  for button in [
    "Trace them",
    "Made from what we grow or raise",
    "Cheese or dairy",
    "We did, in our own creamery",
  ] {
    tab.click(button)
  }

  reply(tab, "goats")
  tab.click("Ours, on our farm")
  add_source(tab, "strawberries", "25")
  buy_from_voss(tab)
  expect text_of(tab, ".stamp") == "Over the limit" and shares_shown(tab)[0] == "25% $250"

  make_it(tab, "Something else")
  for button in ["We do", "Animals"] { tab.click(button) }
  expect text_of(tab, "#prompt") == "Which animals gave the yogurt?"
  reply(tab, "goats")
  expect text_of(tab, ".stamp") == "Approved" and shares_shown(tab)[0] == "0% $0"
  expect sources_set_aside(tab) == ["strawberries, 25%"]
}

// It was the cider, and it has pears of its own.
fn cheese_with_pears() -> Application {
  var form = lone_cider()
  retell(edit form, 1, cheese)
  blend_in(edit form, 1, "pears", 5, [])
  form
}

const cheese: List<Answer> = [
  :choice(:made), :choice(:cultured), :choice(:own_creamery), :name("cows"), :choice(:own_herd),
]

test "a source that's set aside holds no percentage, and is removed apart from its namesake" {
  tab = open_with(cheese_with_pears())
  add_source(tab, "goats", "95", is_herd: true)
  expect text_of(tab, ".problem") == "That would leave the cows under 1%. Give 94% at most."

  is_aside = each(true, false)
  tab.click(if is_aside { css(".set-aside button") } else { css(".source button", text: "Remove") })
  expect (text_of(tab, ".source h3"), sources_set_aside(tab).join(""))
    == if is_aside { ("Cows, 95% | Pears, 5%", "") } else { ("", "pears, 30%") }
}

test "a source that's half typed for the cider isn't offered to the cheese" {
  tab = open_with(cheese_with_pears())
  make_it(tab, "Cider or juice")
  tab.click("Add another source")
  tab.type("Which crop?", "quinces")
  make_it(tab, "Cheese or dairy")
  tab.click("Add another source")
  expect tab.value("Which crop?") == ""

  make_it(tab, "Cider or juice")
  tab.click("Add another source")
  expect tab.value("Which crop?") == "quinces"
}

test "a source that's being added to the cider stays out of the cheese that another tab makes it" {
  tab = open_with(lone_cider())
  tab.click("Add another source")
  tab.type("Percentage", "10")
  is_heard = each(true, false)
  save_elsewhere(tab, cheese_with_pears(), is_heard: is_heard)
  expect tab.is_visible("Percentage") == not is_heard
  if is_heard { return }

  reply(tab, "quinces")
  expect text_of(tab, ".source h3") == "Cows, 95% | Pears, 5%"
  expect sources_set_aside(tab) == ["pears, 30%", "quinces, 10%"]
}

test "random use of a blend doesn't break the page" {
  set_time_limit(120s)
  tab = open_with(eggs_and_salsa())
  pick(tab, "Salsa")
  tab.run_random_steps(60)
}

test "the hint for preserves asks for every farm ingredient" {
  tab = open_with(apples_and_cider())
  pick(tab, "Cider")
  tab.click("Change: What sort of product is it?")
  expect tab.has_text("Preserves or baking", "Name one crop, then add every other farm ingredient.")
}

import test_tabs { css, open_tab }
import ./driving { buy_corn_from, pick, reply }
import ./reading { owed, shares_shown, tally, text_of, ticks }
import ./rules/fixtures { cider_with_pears }
import ./rules/sample { enter }
import ./saves { open_saved, save_text, saved_text }

with test_tabs

test "an application that an earlier release saved is opened, and leaves no copy behind" {
  tab = open_saved(`{"farm":"Two Goats"}`, area: :local)
  expect text_of(tab, ".sign") == "Two Goats"
  expect saved_text(tab, area: :local) is none
  tab.reload()
  expect text_of(tab, ".sign") == "Two Goats"
}

test "it doesn't replace an application that this release has saved" {
  tab = open_tab("/")
  tab.click("A cider mill")
  save_text(tab, `{"farm":"Two Goats"}`, area: :local)
  tab.reload()
  expect text_of(tab, "#prompt") == "Which mill pressed it?"
}

test "its answers are found, though their crop, herd and farm have other keys now" {
  var older = Application()
  enter(edit older, "Fruit", 800, [:choice(:grown), :choice(:from_crop), :name("Apples")])
  enter(edit older, "Honey", 100, [:choice(:grown), :choice(:from_animals), :name("bees")])
  enter(edit older, "Corn", 100, [:choice(:bought), :choice(:farm), :name("Voss\u{a0}Farm")])
  older.answer(Blank { subject: :crop("appl"), question: :land }, :choice(:own_land))
  older.answer(Blank { subject: :crop("appl"), question: :top_up }, :choice(:no_top_up))
  older.answer(Blank { subject: :herd("be"), question: :herd }, :choice(:own_herd))
  older.answer(Blank { subject: :business("voss\u{a0}farm"), question: :distance }, :number(9))

  tab = open_saved(json.encode(older), area: :local)

  // Those releases didn't ask this about the grower's own land.
  expect text_of(tab, "#prompt") == "Who tends and picks the apples?"
  tab.click("We do")
  expect text_of(tab, ".headline") == "Every crate is traced and approved"
}

test "cider that was saved as kept apart by its mill is asked that again, and nothing else" {
  text = [
    `{"farm":"","products":[{"id":1,"name":"Cider","sales":5000}],"answers":[`,
    `[{"subject":{"product":1},"question":"route"},{"choice":"made"}],`,
    `[{"subject":{"product":1},"question":"process"},{"choice":"pressed"}],`,
    `[{"subject":{"product":1},"question":"press"},{"choice":"mill"}],`,
    `[{"subject":{"product":1},"question":"mill_name"},{"name":"Kessler's Mill"}],`,
    `[{"subject":{"business":"kessler's mill"},"question":"crop_batch"},{"choice":"crop_apart"}],`,
    `[{"subject":{"product":1},"question":"crop_name"},{"name":"apples"}],`,
    `[{"subject":{"crop":"apple"},"question":"land"},{"choice":"own_land"}],`,
    `[{"subject":{"crop":"apple"},"question":"tending"},{"choice":"own_work"}],`,
    `[{"subject":{"crop":"apple"},"question":"top_up"},{"choice":"no_top_up"}]],"next_id":2}`,
  ]
  tab = open_saved(text.join(""))
  expect text_of(tab, ".stamp, #prompt") == "Unfinished | Does Kessler's Mill keep your crop apart?"
  tab.click("Yes, ours is its own batch")
  expect text_of(tab, ".stamp, #prompt") == "Approved"
}

test "peaches that were saved as topped up are asked nothing again, and count in proportion" {
  text = [
    `{"farm":"","products":[{"id":1,"name":"Apples","sales":14000},`,
    `{"id":2,"name":"Peaches","sales":4500}],"answers":[`,
    `[{"subject":{"product":1},"question":"route"},{"choice":"grown"}],`,
    `[{"subject":{"product":1},"question":"harvest"},{"choice":"from_crop"}],`,
    `[{"subject":{"product":1},"question":"crop_name"},{"name":"apples"}],`,
    `[{"subject":{"crop":"apple"},"question":"land"},{"choice":"own_land"}],`,
    `[{"subject":{"crop":"apple"},"question":"tending"},{"choice":"own_work"}],`,
    `[{"subject":{"crop":"apple"},"question":"top_up"},{"choice":"no_top_up"}],`,
    `[{"subject":{"product":2},"question":"route"},{"choice":"grown"}],`,
    `[{"subject":{"product":2},"question":"harvest"},{"choice":"from_crop"}],`,
    `[{"subject":{"product":2},"question":"crop_name"},{"name":"peaches"}],`,
    `[{"subject":{"crop":"peach"},"question":"land"},{"choice":"own_land"}],`,
    `[{"subject":{"crop":"peach"},"question":"tending"},{"choice":"own_work"}],`,
    `[{"subject":{"crop":"peach"},"question":"top_up"},{"choice":"some_top_up"}],`,
    `[{"subject":{"crop":"peach"},"question":"top_up_share"},{"number":15}],`,
    `[{"subject":{"crop":"peach"},"question":"top_up_seller"},{"choice":"top_up_farm"}],`,
    `[{"subject":{"crop":"peach"},"question":"top_up_farm_name"},{"name":"Voss Farm"}],`,
    `[{"subject":{"business":"voss farm"},"question":"distance"},{"number":9}]],"next_id":3}`,
  ]
  tab = open_saved(text.join(""))
  expect text_of(tab, ".headline") == "Every crate is traced and approved"
  expect shares_shown(tab) == ["4% $675", "0% $0", "0% $0", "96% $17,825"]
  pick(tab, "Peaches")
  expect text_of(tab, ".ruling p")
    == "The farm buys in 15% of its peaches. From Voss Farm, 9 miles away. $675 of its $4,500 is bought in. That's resale, and the stall is within the 20% limit."
}

test "an application that was saved before there were ticks has none, and is asked nothing again" {
  text = [
    `{"farm":"Hill Farm","products":[{"id":1,"name":"Eggs","sales":9000,"blend":{"added":[]}},`,
    `{"id":2,"name":"Jam","sales":1000,"blend":{"added":[]}}],"answers":[`,
    `[{"subject":{"product":1},"question":"route"},{"choice":"grown"}],`,
    `[{"subject":{"product":1},"question":"harvest"},{"choice":"from_animals"}],`,
    `[{"subject":{"product":1},"question":"animal_name"},{"name":"hens"}],`,
    `[{"subject":{"herd":"hen"},"question":"herd"},{"choice":"own_herd"}],`,
    `[{"subject":{"product":2},"question":"route"},{"choice":"made"}],`,
    `[{"subject":{"product":2},"question":"process"},{"choice":"cooked"}],`,
    `[{"subject":{"product":2},"question":"kitchen"},{"choice":"home_kitchen"}],`,
    `[{"subject":{"product":2},"question":"crop_name"},{"name":"plums"}],`,
    `[{"subject":{"crop":"plum"},"question":"land"},{"choice":"own_land"}],`,
    `[{"subject":{"crop":"plum"},"question":"tending"},{"choice":"own_work"}],`,
    `[{"subject":{"crop":"plum"},"question":"top_up"},{"choice":"no_top_up"}]],"next_id":3}`,
  ]
  tab = open_saved(text.join(""))
  expect text_of(tab, ".stamp, #prompt") == "Approved"
  tab.click("3. Papers")
  expect text_of(tab, ".standings > *") == "Approved | Eggs, Jam"
  expect ticks(tab) == "0 of 3 received"
}

// The example as an earlier release saved it, with 30% pears in the apple butter and all five
// papers ticked.
const pears_and_ticks: Str = embed "older_saves/pears_and_ticks.json"

test "an earlier save's ticks cover what's listed when it's opened, and no later answer" {
  tab = open_saved(pears_and_ticks)
  tab.click("3. Papers")
  expect tally(tab) == "5 of 5 received"
  buy_corn_from(tab, "Hollis Farm", miles: "20")
  expect tally(tab) == "4 of 5 received"
  tab.reload()
  tab.click("3. Papers")
  expect tally(tab) == "4 of 5 received"
  expect owed(tab) == ["Which farm do you buy from? “Hollis Farm” For the sweet corn. Still owed"]
}

test "an earlier save's tick is dropped if its paper isn't listed" {
  tab = open_saved(pears_and_ticks.replace(`"farm_map"`, `"juice_license"`))
  tab.click("We did, on our own press")
  tab.click("3. Papers")
  expect tally(tab) == "4 of 6 received"
  expect not tab.is_checked("Received: Juice processor's license")
}

test "an earlier save's sources belong with the question that names the first" {
  tab = open_saved(pears_and_ticks)
  expect tab.is_visible(
    "Apple butter, $2,500. Made from our own, with $750 bought in. Over the limit."
  )

  pick(tab, "Apple butter")
  tab.click("Change: What sort of product is it?")
  for button in ["Cheese or dairy", "We did, in our own creamery"] { tab.click(button) }
  reply(tab, "goats")
  tab.click("Ours, on our farm")
  tab.reload()
  expect tab.is_visible("Apple butter, $2,500. Made from our own. Approved.")
}

// The same save, with the apple butter changed to be bought in.
fn pears_set_aside() -> Text {
  route = `{"subject":{"product":3},"question":"route"}`
  pears_and_ticks.replace(route + `,{"choice":"made"}`, route + `,{"choice":"bought"}`)
}

test "if none does, they belong with the next that does, and with no later one" {
  set_time_limit(120s)
  tab = open_saved(pears_set_aside())
  pick(tab, "Apple butter")
  expect tab.texts(css(".set-aside s")).last() == "pears, 30%"
  tab.click("Change: How do you come by the apple butter?")
  for button in ["Grown on our land", "Animals"] { tab.click(button) }
  tab.reload()
  pick(tab, "Apple butter")
  reply(tab, "bees")
  expect text_of(tab, ".source h3") == "Bees, 70% | Pears, 30%"

  tab.click("Change: Is that from a crop, or from animals?")
  tab.click("A crop")
  expect text_of(tab, ".stamp, .source h3") == "Approved"
  expect tab.texts(css(".set-aside s")).last() == "pears, 30%"
}

test "they can be removed before any question does" {
  tab = open_saved(pears_set_aside())
  pick(tab, "Apple butter")
  tab.click("Remove the source: pears")
  tab.click("Change: How do you come by the apple butter?")
  tab.click("Made from what we grow or raise")
  expect text_of(tab, ".stamp, .source h3, .set-aside s") == "Approved"
}

// No release writes this, but a save may have been edited by hand.
test "sources that are saved under a question that names none are set aside, and can be removed" {
  tab = open_saved(
    json.encode(cider_with_pears()).replace(`["crop_name",{"added"`, `["land",{"added"`)
  )
  pick(tab, "Cider")
  expect text_of(tab, ".stamp, .source h3, .set-aside s") == "Approved | pears, 25%"
  tab.click("Remove the source: pears")
  expect text_of(tab, ".stamp, .source h3, .set-aside s") == "Approved"
}

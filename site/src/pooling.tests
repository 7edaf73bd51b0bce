// Made goods that another business processes, from the questions through to the papers.
import test_tabs
import ./driving { on_last_step, pick, reply }
import ./reading { papers, shares_shown, standings, text_of }
import ./rules/application { Application }
import ./rules/fixtures { egg_farm }
import ./rules/sample { enter }
import ./saves { open_with }

with test_tabs

const pool_question =
  "Can Kessler's Mill name every farm in the pool, all within 50 miles of the market?"

test "pooled perry is only allowed if its pears are, and the mill can name the pool's farms" {
  var form = egg_farm()
  enter(edit form, "Pears", 500, [
    :choice(:grown), :choice(:from_crop), :name("pears"), :choice(:other_land),
    :choice(:wholesaler),
  ])
  enter(edit form, "Perry", 1_000, [
    :choice(:made), :choice(:pressed), :choice(:mill), :name("Kessler's Mill"),
  ])
  tab = open_with(form)
  tab.click("No, it's pooled")
  expect text_of(tab, "#prompt") == pool_question
  tab.click("Yes, it can name them")
  reply(tab, "pears")
  expect text_of(tab, ".shared") == "Shared with the pears"
  expect on_last_step(tab, standings) == ["Approved", "Eggs", "Not allowed", "Pears, Perry"]
  expect shares_shown(tab)[0] == "14% $1,500"
  expect on_last_step(tab, papers) == ["Animal health record"]

  tab.click("Change: Whose land grew the pears?")
  for choice in ["Land that we own", "We do", "No, it's all ours"] { tab.click(choice) }
  expect on_last_step(tab, standings) == ["Approved", "Eggs, Pears, Perry"]
  expect shares_shown(tab)[0] == "10% $1,000"
  needed = on_last_step(tab, papers)
  expect needed
    == ["Farm map", "Animal health record", "Your processor's license", "List of farms in the pool"]
  approved = tab.screen()

  tab.click("Change: {pool_question}")
  tab.click("No, it can't")
  expect on_last_step(tab, standings) == ["Approved", "Eggs, Pears", "Not allowed", "Perry"]
  expect text_of(tab, ".notes p")
    == "Not allowed. Pooled with other growers' crops. Kessler's Mill can't name every farm in the pool, all within 50 miles."
  expect on_last_step(tab, papers) == ["Farm map", "Animal health record"]

  tab.click("Change: {pool_question}")
  tab.click("Yes, it can name them")
  expect on_last_step(tab, papers) == needed
  expect tab.screen() == approved
}

test "pooled cheddar is unfinished until its herd is traced, and then follows that herd" {
  var form = egg_farm()
  enter(edit form, "Cheddar", 1_000, [
    :choice(:made), :choice(:cultured), :choice(:other_creamery), :name("Two Rivers"),
  ])
  tab = open_with(form)
  tab.click("No, it's pooled")
  tab.click("Yes, it can name them")
  expect tab.is_visible("Cheddar, $1,000. Not traced yet. Unfinished.")
  reply(tab, "cows")
  expect tab.is_visible("Cheddar, $1,000. Not traced yet. Unfinished.")
  tab.click("Ours, on our farm")
  expect tab.is_visible("Cheddar, $1,000. Bought in. Approved.")

  tab.click("Change: Whose cows are they?")
  tab.click("Someone else's")
  tab.click("The farm that produced it")
  reply(tab, "Voss Farm")
  reply(tab, "50")
  expect tab.is_visible("Cheddar, $1,000. Bought in. Approved.")
  tab.click("Change: How many miles is Voss Farm from the market?")
  reply(tab, "51")
  expect tab.is_visible("Cheddar, $1,000. Bought in. Not allowed.")
}

test "a mill is asked about each product's batch, and each answer stays with its product" {
  var form = Application()
  enter(edit form, "Cider", 5_000, [
    :choice(:made), :choice(:pressed), :choice(:mill), :name("Kessler's Mill"),
    :choice(:crop_apart), :name("apples"), :choice(:own_land), :choice(:own_work),
    :choice(:no_top_up),
  ])
  enter(edit form, "Sauce", 1_000, [
    :choice(:made), :choice(:cooked), :choice(:packer), :name("Kessler's Mill"),
  ])
  tab = open_with(form)
  expect text_of(tab, "#prompt") == "Does Kessler's Mill keep your crop apart?"
  tab.click("No, it's pooled")
  tab.click("Yes, it can name them")
  reply(tab, "apples")
  expect on_last_step(tab, standings) == ["Approved", "Cider, Sauce"]
  expect shares_shown(tab) == ["17% $1,000", "0% $0", "83% $5,000", "0% $0"]

  pick(tab, "Cider")
  tab.click("Change: Which mill pressed it?")
  expect text_of(tab, ".known") == "Already on this form: Kessler's Mill."
  reply(tab, "Dunmore Press")
  expect text_of(tab, "#prompt") == "Does Dunmore Press keep your crop apart?"
  expect on_last_step(tab, standings) == ["Unfinished", "Cider", "On hold", "Sauce"]

  tab.click("Change: Which mill pressed it?")
  reply(tab, "Kessler's Mill")
  expect on_last_step(tab, standings) == ["Approved", "Cider, Sauce"]
}

test "sausage is something else, which a butcher or the farm makes from the farm's pigs" {
  var form = Application()
  enter(edit form, "Sausage", 3_000, [:choice(:made)])
  tab = open_with(form)
  tab.click("Something else")
  tab.click("Another business")
  reply(tab, "Hale's Butchery")
  tab.click("Yes, ours is its own batch")
  tab.click("Animals")
  reply(tab, "pigs")
  tab.click("Ours, on our farm")
  expect on_last_step(tab, standings) == ["Approved", "Sausage"]
  expect shares_shown(tab) == ["0% $0", "0% $0", "100% $3,000", "0% $0"]
  expect on_last_step(tab, papers)
    == ["Animal health record", "Your processor's license", "Batch records"]

  tab.click("Change: Does Hale's Butchery keep your batch apart?")
  tab.click("No, it's pooled")
  tab.click("No, it can't")
  expect on_last_step(tab, standings) == ["Not allowed", "Sausage"]

  tab.click("Change: Who makes the sausage?")
  tab.click("We do")
  expect on_last_step(tab, standings) == ["Approved", "Sausage"]
  expect on_last_step(tab, papers) == ["Animal health record", "Account of how it's made"]
}

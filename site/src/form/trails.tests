import test_tabs { css, open_tab, role }
import ../driving { on_last_step, pick, reply }
import ../reading { answers_shown, papers, shares_shown, text_of }

with test_tabs

fn top_up_question(crop: Str) -> Text {
  "Do you buy in any {crop} to mix with your own or to go into your made goods, apart from any listed separately as bought in?"
}

test "the cider is traced through its mill to the orchard's own apples" {
  tab = open_tab("/")
  expect tab.is_visible("$8,000 a season")
  expect text_of(tab, ".picker [role=tab]:has(.shade-made)") == "Apple butter | Apple pies"
  expect text_of(tab, "#prompt") == "Who pressed the sweet cider?"
  tab.click("A cider mill")
  expect tab.is_focused(css("input#current"))
  reply(tab, "Kessler's Mill")
  tab.click("Yes, ours is its own batch")
  expect text_of(tab, ".stamp") == "Unfinished"

  reply(tab, "Apple")
  expect text_of(tab, ".stamp") == "Approved"
  expect text_of(tab, ".ruling h3") == "Made from our own"
  expect shares_shown(tab) == ["25% $12,000", "16% $7,500", "30% $14,500", "29% $14,000"]

  tab.click("Next, trace the peaches")
  expect text_of(tab, "#prompt") == top_up_question("peaches")
}

test "cider from a pooled batch is resale, and gets a note" {
  tab = open_tab("/")
  tab.click("A cider mill")
  reply(tab, "Kessler's Mill")
  tab.click("No, it's pooled")
  tab.click("Yes, it can name them")
  reply(tab, "apples")
  expect text_of(tab, ".stamp") == "Over the limit"
  expect shares_shown(tab)[0] == "42% $20,000"
  expect tab.texts(css(".notes h3")).last() == "4 Sweet cider"
}

test "a changed answer takes its trail out of the result, and going back restores it" {
  tab = open_tab("/")
  before = shares_shown(tab)
  tab.click("Sweet corn, $6,000. Bought in. Over the limit.")
  tab.click("Change: How do you come by the sweet corn?")
  tab.click("Grown on our land")
  expect answers_shown(tab) == ["Grown on our land"]
  expect shares_shown(tab)[..2] == ["13% $6,000", "45% $21,500"]
  expect text_of(tab, ".notes strong") == "On hold. | Not allowed."

  tab.reload()
  pick(tab, "Sweet corn")
  tab.click("Change: How do you come by the sweet corn?")
  tab.click("Bought in")
  expect answers_shown(tab)
    == ["Bought in", "The farm that produced it", "Dunmore Farm", "14 miles"]
  expect shares_shown(tab) == before
}

test "a number that makes no sense is refused, and the old answer can be kept" {
  tab = open_tab("/")
  pick(tab, "Sweet corn")
  tab.click("Change: How many miles is Dunmore Farm from the market?")
  expect tab.value(css("#current")) == "14"
  reply(tab, "-3")
  expect text_of(tab, ".problem") == "Give a whole number of miles, rounding up."
  tab.click("Leave it as it was")
  expect answers_shown(tab).last() == "14 miles"
}

test "a half-typed name outlasts a look at another product, but not the application" {
  tab = open_tab("/")
  tab.click("A cider mill")
  tab.type(css("#current"), "Kessl")
  pick(tab, "Apples")
  pick(tab, "Sweet cider")
  expect tab.value(css("#current")) == "Kessl"

  tab.click("Load the example")
  tab.click("Replace it")
  tab.click("A cider mill")
  expect tab.value(css("#current")) == ""
}

test "a half-typed distance isn't carried over to a farm that another tab names" {
  (first, second) = (open_tab("/"), open_tab("/"))
  pick(first, "Sweet corn")
  first.click("Change: Which farm do you buy from?")
  reply(first, "Near Farm")
  first.type(css("#current"), "3")

  pick(second, "Sweet corn")
  second.click("Change: Which farm do you buy from?")
  reply(second, "Far Farm")
  expect text_of(first, "#prompt") == "How many miles is Far Farm from the market?"
  expect first.value(css("#current")) == ""
}

test "one grower's mill isn't offered in an application that another tab has begun" {
  (first, second) = (open_tab("/"), open_tab("/"))
  first.click("A cider mill")
  reply(first, "Kessler's Mill")
  second.click("Load the example")
  second.click("Replace it")
  first.click("A cider mill")
  expect first.value(css("#current")) == ""
}

test "what's being typed outlasts another tab's answer about something else" {
  (first, second) = (open_tab("/"), open_tab("/"))
  first.click("A cider mill")
  first.type(css("#current"), "Kessl")
  pick(second, "Cheddar")
  second.click("Ours, on our farm")
  expect first.value(css("#current")) == "Kessl"
}

test "two tabs that answer at once keep each other's answers" {
  (first, second) = (open_tab("/"), open_tab("/"))
  pick(first, "Peaches")
  pick(second, "Cheddar")
  first.click("No, it's all ours")
  second.click("Ours, on our farm")
  expect shares_shown(first) == ["25% $12,000", "17% $8,000", "20% $9,500", "39% $18,500"]
  expect shares_shown(second) == shares_shown(first)
}

test "buying in too many apples turns that much of all that's made from them into resale" {
  tab = open_tab("/")
  pick(tab, "Apple butter")
  expect text_of(tab, ".shared") == "Shared with the apples and apple pies"
  tab.click("Change: {top_up_question("apples")}")
  tab.click("Yes, some")
  expect tab.count(css(".crate.is-approved")) == 0

  reply(tab, "40%")
  tab.click("The farm that grew it")
  expect text_of(tab, ".known").starts_with("Already on this form: Voss Farm, Dunmore Farm.")
  tab.type(css("#current"), "dun")
  tab.click(role(:option, "Dunmore Farm"))
  expect answers_shown(tab).last() == "14 miles"
  expect shares_shown(tab) == ["42% $20,200", "32% $15,500", "8% $3,900", "18% $8,400"]

  tab.click("Change: {top_up_question("apples")}")
  tab.click("No, it's all ours")
  expect tab.texts(css(".set-aside p")) == [
    "What percentage of the apples do you buy in, apart from any listed separately? 40%",
    "Who sells you the extra apples? The farm that grew it",
    "Which farm grew the extra apples? Dunmore Farm",
  ]
  expect tab.count(css(".crate.is-approved")) == 3
}

test "a double click answers only one question" {
  tab = open_tab("/")
  tab.click("Change: How do you come by the sweet cider?")

  // The first click puts one of the next question's choices under the pointer.
  tab.double_click("Made from what we grow or raise")
  expect answers_shown(tab) == ["Made from what we grow or raise", "Cider or juice"]
}

test "a product and its crop can each have an answer to one question set aside" {
  tab = open_tab("/")
  pick(tab, "Sweet corn")
  tab.click("Change: How do you come by the sweet corn?")
  tab.click("Grown on our land")
  tab.click("A crop")
  reply(tab, "corn")
  tab.click("Someone else's")
  tab.click("The farm that produced it")
  reply(tab, "Voss Farm")
  expect text_of(tab, ".set-aside s") == "The farm that produced it | Dunmore Farm"

  tab.click("Change: Whose land grew the corn?")
  tab.click("Land that we own")
  expect tab.texts(css(".set-aside s"))
    == ["The farm that produced it", "The farm that produced it", "Dunmore Farm", "Voss Farm"]

  tab.click("Change: Whose land grew the corn?")
  tab.click("Someone else's")
  expect answers_shown(tab)[4..] == ["The farm that produced it", "Voss Farm", "9 miles"]
  expect text_of(tab, ".set-aside s") == "The farm that produced it | Dunmore Farm"
}

test "a wholesaler's peaches aren't allowed at 11%, and are set aside at 10%" {
  tab = open_tab("/")
  pick(tab, "Peaches")
  tab.click("Yes, some")
  reply(tab, "11")
  tab.click("A wholesaler or an auction")
  expect text_of(tab, ".stamp") == "Not allowed" and shares_shown(tab)[0] == "34% $16,500"

  tab.click(
    "Change: What percentage of the peaches do you buy in, apart from any listed separately?"
  )
  reply(tab, "10")
  expect text_of(tab, ".stamp") == "Approved" and shares_shown(tab)[0] == "25% $12,000"
  expect text_of(tab, ".set-aside s") == "A wholesaler or an auction"
  expect on_last_step(tab, papers).has("Receipts for the extra crop")
}

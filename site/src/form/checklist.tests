import test_tabs { css, open_tab }
import ../driving { pick, reply, toggle }
import ../reading { papers, shares_shown, text_of }

with test_tabs

test "each paper is listed with the answers that called for it" {
  tab = open_tab("/")
  tab.click("3. Papers")
  expect tab.texts(css(".paper h3")) == [
    "Farm map",
    "Signed lease",
    "Home kitchen permit",
    "Dairy plant license",
    "Letter from the other farm",
  ]
  expect tab.texts(css(".paper:first-child .reason")) == [
    "Whose land grew the apples? “Land that we own” For the apples, apple butter and apple pies.",
  ]
  expect tab.texts(css(".paper:last-child .reason")) == [
    "Which farm tends the cherries? “Voss Farm” For the sour cherries.",
    "Which farm do you buy from? “Dunmore Farm” For the sweet corn.",
  ]
  expect tab.has_text(css(".caution"), "the sweet cider, peaches and cheddar.")
  expect text_of(tab, ".standings dt") == "Approved | Unfinished | Over the limit | Not allowed"
  expect tab.texts(css(".standings dd")) == [
    "Apples, Apple butter, Apple pies",
    "Sweet cider, Peaches, Cheddar",
    "Sour cherries, Sweet corn",
    "Maple syrup",
  ]
}

test "a reason leads to its answer, and changing that takes the paper off the list" {
  tab = open_tab("/")
  tab.click("3. Papers")
  tab.click(css(".paper:nth-child(4) .reason"))
  expect text_of(tab, "#prompt") == "Who made the cheddar?"
  tab.click("Another creamery")
  reply(tab, "Two Rivers")
  tab.click("3. Papers")
  expect tab.texts(css(".paper h3"))[2..]
    == ["Home kitchen permit", "Your processor's license", "Letter from the other farm"]
}

// This is README.md's worked example, so keep the two alike.
test "the orchard's application can be settled in one sitting" {
  set_time_limit(120s)
  tab = open_tab("/")
  expect shares_shown(tab)[0] == "25% $12,000"
  tab.click("We did, on our own press")
  tab.type(css("#current"), "apples")
  tab.click("Continue")
  expect text_of(tab, ".stamp") == "Approved"
  tab.click("Next, trace the peaches")
  tab.click("No, it's all ours")
  tab.click("Next, trace the cheddar")
  tab.click("Ours, boarded elsewhere")
  pick(tab, "Sweet corn")
  expect text_of(tab, ".ruling button") == "See the papers to bring | Take it off the stall"

  pick(tab, "Maple syrup")
  tab.click("Take it off the stall")
  expect tab.has_text(css(".summary"), "Resale is $9,500 of $45,500")
  expect tab.has_text(css(".summary"), "Dropping $500 of it")
  pick(tab, "Sweet corn")
  tab.click("Cut it to $5,500")

  expect text_of(tab, ".headline") == "Every crate is traced and approved"
  expect text_of(tab, ".summary")
    == "Resale is $9,000 of $45,000 in expected sales, which is within the 20% limit."
  expect text_of(tab, ".ruling p")
    .ends_with("That's resale, and the stall is within the 20% limit.")
  expect tab.count(css(".crate.is-approved")) == 8 and tab.count(css(".notes li")) == 0
  tab.click("See the papers to bring")
  expect tab.count(css(".paper")) == 7 and tab.count(css(".caution")) == 0
  expect (papers(tab)[0], papers(tab)[6]) == ("Farm map", "Letter from the other farm")

  toggle(tab, "Farm map")
  tab.click("Print")
  tab.set_printing(true)
  expect text_of(tab, ".farm-name, .tally") == "Crabtree Hill Orchard | 1 of 7 received"
}

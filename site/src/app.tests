import test_tabs { css, open_tab }
import ./driving { list, new_application }
import ./reading { shares_shown, text_of }
import ./saves { open_saved }

with test_tabs

test "a first visit shows the orchard's stall, and how far over the limit it is" {
  tab = open_tab("/")
  expect tab.texts(css(".sign")) == ["Crabtree Hill Orchard"]
  expect tab.texts(css(".headline")) == ["Too much of this stall is bought in"]
  expect tab.texts(css(".summary")) == [
    "Resale is $12,000 of $48,000 in expected sales. Dropping $3,000 of it would meet the 20% limit.",
  ]
  expect tab.texts(css(".shares dt"))
    == ["Bought in", "Not traced yet", "Made from our own", "Grown here"]
  expect tab.texts(css(".shares dd")) == ["25% $12,000", "32% $15,500", "14% $6,500", "29% $14,000"]
  expect tab.has_text(
    css("figure > small"),
    "rounded to the nearest point, so they needn't total 100.",
  )
}

test "each crate is shaded by its origin" {
  tab = open_tab("/")
  expect tab.texts(css(".crate.shade-grown b")) == ["Apples"]
  expect tab.texts(css(".crate.shade-made b")).sorted() == ["Apple butter", "Apple pies"]
  expect tab.texts(css(".crate.shade-untraced b")).sorted() == ["Cheddar", "Peaches", "Sweet cider"]
  expect tab.texts(css(".crate.shade-bought b")).sorted()
    == ["Maple syrup", "Sour cherries", "Sweet corn"]
}

test "on the screen, a crate and the bar are to scale" {
  tab = open_tab("/")
  (pile, apples) = (tab.bounding_box(css(".pile")), tab.bounding_box(css(".crate.shade-grown")))
  expect (apples.width * apples.height / (pile.width * pile.height) - 14.0 / 48.0).abs() < 0.002

  (bar, bought) = (tab.bounding_box(css(".bar")), tab.bounding_box(css(".bar .shade-bought")))
  expect bought.x == bar.x and (bought.width / bar.width - 0.25).abs() < 0.002
  expect ((tab.bounding_box(css(".limit")).x - bar.x) / bar.width - 0.2).abs() < 0.002
}

test "a note points to each crate that breaks a rule, and says why" {
  tab = open_tab("/")
  expect tab.texts(css(".notes h3")) == ["1 Sour cherries", "2 Maple syrup", "3 Sweet corn"]
  expect tab.texts(css(".notes p")) == [
    "Over the limit. Another farm tends the cherries. From Voss Farm, 9 miles away. All $3,500 is bought in.",
    "Not allowed. Bought ready to sell. The trail goes cold at a wholesaler.",
    "Over the limit. Bought ready to sell. From Dunmore Farm, 14 miles away. All $6,000 is bought in.",
  ]

  crate = tab.bounding_box("Sweet corn, $6,000. Bought in. Over the limit.")
  line = tab.bounding_box(css(".pointer:last-child .level path"))
  slant = tab.bounding_box(css(".pointer:last-child .gutter path"))
  note = tab.bounding_box(css(".notes li:last-child"))
  pin = tab.bounding_box(css(".pointer:last-child .pin"))
  expect pin.x < line.x < pin.x + pin.width and pin.y < line.y < pin.y + pin.height
  expect crate.x < line.x < crate.x + crate.width and crate.y < line.y < crate.y + crate.height
  expect (line.x + line.width - slant.x).abs() < 2.0 and (line.y - slant.y).abs() < 2.0
  expect (slant.x + slant.width - note.x).abs() < 2.0
  expect note.y < slant.y + slant.height < note.y + note.height
}

test "a new application asks first, and keeps nothing of the last" {
  tab = open_tab("/")
  tab.click("New application")
  tab.click("Cancel")
  expect tab.count(css(".crate")) == 9

  tab.click("Maple syrup, $2,500. Bought in. Not allowed.")
  tab.click("Take it off the stall")
  expect tab.is_visible("Undo")
  tab.click("New application")
  tab.click("Replace it")
  expect not tab.is_visible("Undo")
  expect text_of(tab, ".headline") == "An empty stall, so far"
  expect shares_shown(tab) == ["0% $0", "0% $0", "0% $0", "0% $0"]
  for stage in ["2. Trails", "3. Papers"] {
    tab.click(stage)
    tab.click("List the products")
  }

  tab.type("Farm's name", "Two Goats")
  list(tab, "Apples", "900")
  tab.click("Trace them")
  expect text_of(tab, ".sign") == "Two Goats"
  expect text_of(tab, ".headline") == "1 trail is still to be followed"
  expect text_of(tab, "#prompt") == "How do you come by the apples?"
}

test "a damaged save isn't passed off as the grower's" {
  tab = open_saved("damaged", area: each(:unsent, :local))
  expect tab.is_visible("The saved application couldn't be read, so this is the example.")

  tab.click("New application")
  tab.click("Replace it")
  expect text_of(tab, ".alert, .headline") == "An empty stall, so far"
}

test "every step fits a phone" {
  tab = open_tab("/")
  tab.resize(360, 740)
  for stage in ["1. Products", "2. Trails", "3. Papers"] {
    tab.click(stage)
    expect not tab.overflows_horizontally(css("html"))
  }

  tab.click("1. Products")
  remove = tab.bounding_box("Remove Apples")
  expect remove.x + remove.width <= 360.0
}

test "random use doesn't break the page" {
  set_time_limit(120s)
  tab = open_tab("/")
  tab.run_random_steps(80)
}

test "a new application asks first, even if the last product has just been removed" {
  tab = new_application()
  tab.type("Farm's name", "Two Goats")
  list(tab, "Chevre", "900")
  tab.click("Remove Chevre")
  tab.click("Load the example")
  expect tab.is_visible("Replace it")

  tab.click("Cancel")
  tab.click("Undo")
  expect text_of(tab, ".crate b, .sign") == "Chevre | Two Goats"
}

import test_tabs { css, open_tab }

with test_tabs

test "a first visit shows the orchard's stall, and how far over the limit it is" {
  tab = open_tab("/")
  expect tab.texts(css(".sign")) == ["Crabtree Hill Orchard"]
  expect tab.texts(css(".headline")) == ["Too much of this stall is bought in"]
  expect tab.texts(css(".summary")) == [
    "Resale is $12,000 of $48,000 in expected sales. Dropping $3,000 of it would meet the 20% limit.",
  ]
  expect tab.texts(css(".shares dt"))
    == ["Bought in", "Not traced yet", "Made from own crop", "Grown here"]
  expect tab.texts(css(".shares dd")) == ["25% $12,000", "33% $15,500", "13% $6,500", "29% $14,000"]
}

test "each crate is shaded by its origin" {
  tab = open_tab("/")
  expect tab.texts(css(".crate.shade-grown b")) == ["Apples"]
  expect tab.texts(css(".crate.shade-made b")).sorted() == ["Apple butter", "Apple pies"]
  expect tab.texts(css(".crate.shade-untraced b")).sorted() == ["Cheddar", "Peaches", "Sweet cider"]
  expect tab.texts(css(".crate.shade-bought b")).sorted()
    == ["Maple syrup", "Sour cherries", "Sweet corn"]
}

test "on the screen, a crate and the bar are to scale" {
  tab = open_tab("/")
  (pile, apples) = (tab.bounding_box(css(".pile")), tab.bounding_box(css(".crate.shade-grown")))
  expect (apples.width * apples.height / (pile.width * pile.height) - 14.0 / 48.0).abs() < 0.002

  (bar, bought) = (tab.bounding_box(css(".bar")), tab.bounding_box(css(".bar .shade-bought")))
  expect bought.x == bar.x and (bought.width / bar.width - 0.25).abs() < 0.002
  expect ((tab.bounding_box(css(".limit")).x - bar.x) / bar.width - 0.2).abs() < 0.002
}

test "a note points to each crate that breaks a rule, and says why" {
  tab = open_tab("/")
  expect tab.texts(css(".notes h3")) == ["1 Sour cherries", "2 Maple syrup", "3 Sweet corn"]
  expect tab.texts(css(".notes p")) == [
    "Over the limit. The landowner tends the cherries. From Voss Farm, 9 miles away.",
    "Not allowed. Bought ready to sell. The trail goes cold at a wholesaler.",
    "Over the limit. Bought ready to sell. From Dunmore Farm, 14 miles away.",
  ]

  crate = tab.bounding_box("Sweet corn, $6,000. Bought in. Over the limit.")
  line = tab.bounding_box(css(".pointer:last-child .level path"))
  slant = tab.bounding_box(css(".pointer:last-child .gutter path"))
  note = tab.bounding_box(css(".notes li:last-child"))
  expect crate.x < line.x < crate.x + crate.width and crate.y < line.y < crate.y + crate.height
  expect (line.x + line.width - slant.x).abs() < 2.0 and (line.y - slant.y).abs() < 2.0
  expect (slant.x + slant.width - note.x).abs() < 2.0
  expect note.y < slant.y + slant.height < note.y + note.height
}

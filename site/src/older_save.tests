import test_tabs { open_tab }
import ./reading { text_of }
import ./rules/sample { enter }

with test_tabs

test "an application that an earlier release saved is opened, and leaves no copy behind" {
  tab = open_tab("/")
  tab.store(:local, "application", `{"farm":"Two Goats"}`)
  tab.reload()
  expect text_of(tab, ".sign") == "Two Goats"
  expect tab.stored(:local, "application") is none
  tab.reload()
  expect text_of(tab, ".sign") == "Two Goats"
}

test "it doesn't replace an application that this release has saved" {
  tab = open_tab("/")
  tab.click("A cider mill")
  tab.store(:local, "application", `{"farm":"Two Goats"}`)
  tab.reload()
  expect text_of(tab, "#prompt") == "Which mill pressed it?"
}

test "its answers are found, though their crop, herd and farm have other keys now" {
  var older = Application()
  enter(edit older, "Fruit", 800, [:choice(:grown), :choice(:from_crop), :name("Apples")])
  enter(edit older, "Honey", 100, [:choice(:grown), :choice(:from_animals), :name("bees")])
  enter(edit older, "Corn", 100, [:choice(:bought), :choice(:farm), :name("Voss\u{a0}Farm")])
  older.answer(Blank { subject: :crop("appl"), question: :land }, :choice(:own_land))
  older.answer(Blank { subject: :crop("appl"), question: :top_up }, :choice(:no_top_up))
  older.answer(Blank { subject: :herd("be"), question: :herd }, :choice(:own_herd))
  older.answer(Blank { subject: :business("voss\u{a0}farm"), question: :distance }, :number(9))

  tab = open_tab("/")
  tab.store(:local, "application", json.encode(older))
  tab.reload()

  // Those releases didn't ask this about the grower's own land.
  expect text_of(tab, "#prompt") == "Who tends and picks the apples?"
  tab.click("We do")
  expect text_of(tab, ".headline") == "Every crate is traced and approved"
}

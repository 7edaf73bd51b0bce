import test_tabs { open_tab }
import ./reading { text_of }

with test_tabs

test "an application that an earlier release saved is opened, and leaves no copy behind" {
  tab = open_tab("/")
  tab.store(:local, "application", `{"farm":"Two Goats"}`)
  tab.reload()
  expect text_of(tab, ".sign") == "Two Goats"
  expect tab.stored(:local, "application") is none
  tab.reload()
  expect text_of(tab, ".sign") == "Two Goats"
}

test "it doesn't replace an application that this release has saved" {
  tab = open_tab("/")
  tab.click("A cider mill")
  tab.store(:local, "application", `{"farm":"Two Goats"}`)
  tab.reload()
  expect text_of(tab, "#prompt") == "Which mill pressed it?"
}

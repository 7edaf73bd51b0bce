// Helpers that put an application in the browser's storage, and read it back.
import json
import test_tabs { BrowserTab, TabStorageArea, open_tab }
import ./rules/application { Application }

const save_key = "application"

pub fn open_with(form: Application) -> BrowserTab {
  tab = open_tab("/")
  save_elsewhere(tab, form)
  tab
}

// Saves it as another tab would. A tab that's frozen doesn't hear of that.
pub fn save_elsewhere(tab: BrowserTab, form: Application, is_heard: Bool = true) {
  tab.store(:unsent, save_key, json.encode(form), is_heard: is_heard)
}

// Opens the page on text that it didn't write. The earliest releases saved in the :local area.
pub fn open_saved(text: Str, area: TabStorageArea = :unsent) -> BrowserTab {
  tab = open_tab("/")
  save_text(tab, text, area: area)
  tab.reload()
  tab
}

pub fn save_text(tab: BrowserTab, text: Str, area: TabStorageArea = :unsent) {
  tab.store(area, save_key, text)
}

pub fn saved_text(tab: BrowserTab, area: TabStorageArea = :unsent) -> Text? {
  tab.stored(area, save_key)
}

pub fn saved(tab: BrowserTab) -> Application? { json.try_decode<Application>(try saved_text(tab)) }

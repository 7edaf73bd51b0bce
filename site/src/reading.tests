// Helpers that read back what the page shows, and change nothing. Those that act on it are in
// driving.tests.
import test_tabs { BrowserTab, css }

pub fn text_of(tab: BrowserTab, selector: Str) -> Text { tab.texts(css(selector)).join(" | ") }

// Bought in, not traced, made and grown, in that order.
pub fn shares_shown(tab: BrowserTab) -> List<Text> { tab.texts(css(".shares dd")) }

pub fn answers_shown(tab: BrowserTab) -> List<Text> { tab.texts(css(".trail .answer")) }

// On any other step, a test that expects an empty list would pass without having looked.
fn in_checklist(tab: BrowserTab, selector: Str) -> List<Text> {
  if tab.count(css(".papers")) == 0 { panic("the last step isn't showing") }
  tab.texts(css(selector))
}

pub fn standings(tab: BrowserTab) -> List<Text> { in_checklist(tab, ".standings > *") }

pub fn papers(tab: BrowserTab) -> List<Text> { in_checklist(tab, ".paper h3") }

pub fn tally(tab: BrowserTab) -> Text { in_checklist(tab, ".tally").join(" | ") }

// The count, and then each paper whose box is ticked.
pub fn ticks(tab: BrowserTab) -> Text {
  ticked = papers(tab).filter(paper => tab.is_checked("Received: {paper}"))
  (in_checklist(tab, ".tally") + ticked).join(" | ")
}

// The reasons that are marked as still owed.
pub fn owed(tab: BrowserTab) -> List<Text> {
  in_checklist(tab, ".reason").filter(reason => reason.contains("Still owed"))
}

// What the page tests read in the notebook and the panel, and how they remove a batch.
import test_tabs { BrowserTab, css }
import ./player { click_and_outwait_shield }

// The points on the panel's little domes, and then their total.
pub fn progress(tab: BrowserTab) -> List<Text> { tab.texts(css(".progress :is(button, p)")) }

// The names and the totals of the batches in the open notebook.
pub fn names(tab: BrowserTab) -> List<Text> { tab.texts(css(".batches h4")) }
pub fn totals(tab: BrowserTab) -> List<Text> { tab.texts(css(".batches strong")) }

// How far each unfinished one has got, as in "2 of 5".
pub fn unfinished(tab: BrowserTab) -> List<Text> { tab.texts(css(".unfinished small")) }

// Each row of the open notebook's habits, and then its two counts of lessons.
pub fn habits(tab: BrowserTab) -> List<Text> {
  tab.texts(css(".habits td")).chunks(6).map(row => row.join(" | "))
    + tab.texts(css(".lessons strong"))
}

pub fn remove(tab: BrowserTab, name: Str) {
  tab.click("Remove {name}")
  click_and_outwait_shield(tab, "Remove it")
}

// These two open the notebook, and close it again.
pub fn open_and_read_names(tab: BrowserTab) -> List<Text> {
  tab.click("Notebook")
  found = names(tab)
  expect tab.is_visible("Nothing tried yet.") == found.is_empty()
  tab.press("escape")
  found
}

pub fn open_and_remove(tab: BrowserTab, name: Str) {
  tab.click("Notebook")
  remove(tab, name)
  tab.press("escape")
}

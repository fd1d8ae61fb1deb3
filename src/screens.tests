// Helpers for reading a pool's screens, and for filling in their forms.
import test_tabs { BrowserTab, css }

pub const on_offer = ".pick-button:not([disabled])"

// Some browsers put a narrow space before "PM".
pub fn plain_texts(tab: BrowserTab, selector: Str) -> List<Text> {
  tab.texts(css(selector)).map(text => text.replace("\u{202f}", " "))
}

// Each row of the screen's table, with a bar between its cells.
pub fn grid(tab: BrowserTab) -> List<Text> {
  cells = tab.texts(css("tbody tr:not([aria-hidden]) > *"))
  cells.chunks(tab.count(css("thead th"))).list().map(row => row.join(" | "))
}

// The week that My picks or Games has turned to.
pub fn shown_week(tab: BrowserTab) -> Text {
  [selected] = tab.texts(css("[aria-selected=true] small")) else panic("one week is selected")
  selected
}

// What each week's tab says under its number.
pub fn week_summaries(tab: BrowserTab) -> List<Text> { tab.texts(css(".week-summary > span")) }

// The teams that have a count on Games.
pub fn backer_counts(tab: BrowserTab) -> List<Text> { tab.texts(css(".backed-team:has(.badge)")) }

pub fn paste(tab: BrowserTab, lines: Str) {
  tab.type("One game to a line", lines)
  tab.click("Add these games")
}

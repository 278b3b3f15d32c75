import test_tabs { BrowserTab, css, open_blank_tab }

// The outline only draws the rows near the screen, so this window is tall enough for them all.
pub fn open_page() -> BrowserTab {
  tab = open_blank_tab()
  tab.resize(1400, 1400)
  tab.visit("/")
  tab
}

pub fn line(id: Str) -> Text { css("[data-branch={id}]") }

pub fn line_text(tab: BrowserTab, id: Str) -> Text { tab.texts(line(id)).join("|") }

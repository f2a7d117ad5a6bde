// What the page tests put in the browser's storage and find there, behind the page's back.
import test_tabs { BrowserTab }
import ./player { open_game }

pub fn open_save(text: Str, address: Str = "/") -> BrowserTab {
  tab = open_game()
  tab.store(:local, "progress", text)
  tab.visit(address)
  tab
}

pub fn save_of(entries: [Text]) -> Text { `{"latest":1,"attempts":[` + entries.join(",") + "]}" }

// Helpers with which page tests use the album, and see what the browser has kept.
import test_tabs { BrowserTab, css, wait }

// The album's cards are developed one to a frame, so this is enough for a few.
pub fn develop_cards() { wait(100ms) }

// The names on the cards under "My pictures".
pub fn picture_names(tab: BrowserTab) -> List<Text> { tab.texts(css(".pictures .name")) }

// Opens a picture by its place on the front page, counting from 1, and gives its address.
pub fn open_picture(tab: BrowserTab, place: Int) -> Text {
  tab.click(css(".pictures li:nth-child({place}) a"))
  tab.address()
}

// `button` is "Rename" in the studio, or a card's.
pub fn rename(tab: BrowserTab, button: Str, name: Str) {
  tab.click(button)
  tab.type("Name", name)
  tab.click("Save")
}

pub fn delete(tab: BrowserTab, name: Str) {
  tab.click("Delete {name}")
  tab.click(css("dialog button", text: "Delete"))
}

// All that the browser has saved.
pub fn everything(tab: BrowserTab) -> Map<Text, Text?> {
  Map.of(tab.stored_keys(:local), key => (key, tab.stored(:local, key)))
}

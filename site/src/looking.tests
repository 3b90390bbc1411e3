// Helpers with which page tests read the canvases back.
import codec
import test_tabs { BrowserTab, TestColor, css, open_blank_tab, wait }
import ./rules/camera { Photo, nobody }
import ./rules/codes { encode }
import ./rules/runners { Color, Runner, Setting }

// The name of the photograph's color at a tick and a row, or "blank".
pub fn photo_at(tab: BrowserTab, tick: Int, row: Int) -> Text {
  name_of(layer_at(tab, "film", tick, row))
}

pub fn layer_at(tab: BrowserTab, name: Str, tick: Int, row: Int) -> TestColor {
  layer = css(".stage .{name}")
  scale = tab.bounding_box(layer).width / 400.0
  tab.color_at(layer, (F64(tick - 200) + 0.5) * scale, (F64(row) + 0.5) * scale)
}

// The color on the track, at a number of rows to the right of the slit.
pub fn track_at(tab: BrowserTab, before_slit: Int, row: Int) -> Text {
  scale = tab.bounding_box(css(".track")).width / 280.0
  name_of(tab.color_at(css(".track"), F64(140 + before_slit) * scale, (F64(row) + 0.5) * scale))
}

// The color of a card's photograph. `list` is "gallery" or "challenges", and has just one hung.
pub fn card_at(tab: BrowserTab, list: Str, tick: Int, row: Int) -> Text {
  film = css(".{list} .film")
  scale = tab.bounding_box(film).width / 400.0
  name_of(tab.color_at(film, (F64(tick - 200) + 0.5) * scale, (F64(row) + 0.5) * scale))
}

fn name_of(pixel: TestColor) -> Text {
  written = "#{pixel.r.hex(2)}{pixel.g.hex(2)}{pixel.b.hex(2)}"
  Color.all.first_where(color => color.css == written)?.name else "blank"
}

// The selected shape's speed, spin, tilt, lane and start, as the page words them.
pub fn readings(tab: BrowserTab) -> Text { tab.texts(css(".reading")).join(", ") }

pub fn overlap(tab: BrowserTab) -> Text { tab.texts(css(".overlap")).join(", ") }

// Moves a slider, and lets go of it.
pub fn slide(tab: BrowserTab, label: Str, notch: Int) { tab.type(label, "{notch}") }

// Selects a shape by its number, and chooses a color for it.
pub fn paint(tab: BrowserTab, number: Int, color: Str) {
  tab.click(css(".shapes button:nth-child({number})"))
  tab.type("Color", color)
}

// The color and the kind of each shape, as their buttons name them.
pub fn shapes(tab: BrowserTab) -> Text {
  List
    .filled_by(tab.count(css(".shapes button")), at => {
      label = tab.attribute(css(".shapes button:nth-child({at + 1})"), "aria-label") else ""
      "{label.replace("Shape {at + 1}: ", "")}"
    })
    .join(", ")
}

pub fn make_saucer(tab: BrowserTab) {
  slide(tab, "Lane", 24)
  slide(tab, "Start", 40)
  tab.click("Shape 2: purple disc")
  slide(tab, "Lane", 28)
  slide(tab, "Start", 40)
  slide(tab, "Speed", -7)
}

pub fn run_race(tab: BrowserTab) {
  tab.set_frame_rate(4)
  tab.click("Run the race")
  wait(8s)
}

// Starts a race, and skips to its finish.
pub fn race(tab: BrowserTab) {
  tab.click("Run the race")
  tab.type("Tick", "599")
}

// Puts each shape's sliders where the model has them, apart from those that the page disables.
pub fn set_like(tab: BrowserTab, model: [Runner]) {
  for position, runner in model {
    tab.click(css(".shapes button:nth-child({position + 1})"))
    for setting in Setting.all {
      if tab.is_enabled(setting.label) { slide(tab, setting.label, runner.get(setting)) }
    }
  }
}

// Every shape and color, overlapping, with spins, holes and an image over each of the four edges.
pub const jumble: List<Runner> = [
  Runner(:disc, 30, :coal, lane: 1, start: 0),
  Runner(:ring, 50, :brown, lane: 47, start: 79, speed: -2),
  Runner(:dome, 60, :red, lane: 20, start: 25, speed: -5, spin: 5),
  Runner(:square, 45, :orange, lane: 28, start: 35, speed: -7, spin: -12, tilt: 1),
  Runner(:triangle, 55, :yellow, lane: 14, start: 55, speed: -3, spin: 8),
  Runner(:bar, 60, :green, lane: 30, start: 60, speed: -4, spin: -6, tilt: 4),
  Runner(:ring, 40, :teal, lane: 24, start: 30, speed: 2),
  Runner(:bar, 50, :blue, lane: 44, start: 5, speed: 6, tilt: 6),
  Runner(:triangle, 8, :purple, lane: 20, start: 25, speed: 6),
  Runner(:dome, 35, :pink, lane: 3, start: 76, tilt: -5),
]

pub fn open_studio(lineup: [Runner]) -> BrowserTab {
  tab = open_blank_tab()
  tab.store(:local, "studio", "\"{encode(lineup)}\"")
  tab.visit("/#studio")
  tab
}

// The color of each point of a photograph, by column and then by row.
pub type Colors = List<List<TestColor>>

pub fn colors_of(photo: Photo, lineup: [Runner], blank: TestColor = TestColor {}) -> Colors {
  inks = lineup.map(runner => opaque(runner.color.css))
  photo.map(slice => slice.map(seen => if seen == nobody { blank } else { inks[seen] }))
}

// Reads a color such as "#f6efe0".
pub fn opaque(written: Str) -> TestColor {
  parts = codec.from_hex(written[1..]) else panic("a color is written in hex")
  TestColor { r: parts[0], g: parts[1], b: parts[2], a: 255 }
}

// Reads all 96,000 pixels of a layer, and gives the first column and row where it's wrong.
pub fn first_misprint(tab: BrowserTab, name: Str, expected: Colors) -> (Int, Int)? {
  layer = css(".stage .{name}")
  scale = tab.bounding_box(layer).width / 400.0
  for column in 0..400 {
    for row in 0..240 {
      // color_at refuses the first pixel's middle, whose x and y are both under 1.
      found = tab.color_at(layer, (F64(column) + 0.7) * scale, (F64(row) + 0.7) * scale)
      if found != expected[column][row] { return (column, row) }
    }
  }

  none
}

pub const egg: List<Runner> = [Runner(:disc, 40, :red, speed: -3)]

// One character, of one byte and two more for each accent.
pub fn accented(accents: Int) -> Text { "a{"\u{301}".repeat(accents)}" }

// The names on the cards under "My pictures".
pub fn picture_names(tab: BrowserTab) -> List<Text> { tab.texts(css(".pictures .name")) }

// Opens a picture by its place on the front page, counting from 1, and gives its address.
pub fn open_picture(tab: BrowserTab, place: Int) -> Text {
  tab.click(css(".pictures li:nth-child({place}) a"))
  tab.address()
}

// `button` is "Rename" in the studio, or a card's.
pub fn rename(tab: BrowserTab, button: Str, name: Str) {
  tab.click(button)
  tab.type("Name", name)
  tab.click("Save")
}

pub fn delete(tab: BrowserTab, name: Str) {
  tab.click("Delete {name}")
  tab.click(css("dialog button", text: "Delete"))
}

// All that the browser has saved.
pub fn everything(tab: BrowserTab) -> Map<Text, Text?> {
  Map.of(tab.stored_keys(:local), key => (key, tab.stored(:local, key)))
}

// Whether a card's canvas is inked at some columns of its middle row.
pub fn inked(tab: BrowserTab, canvas: Str, columns: [Int]) -> List<Bool> {
  scale = tab.bounding_box(css(canvas)).width / 400.0
  columns.map(column => tab.color_at(css(canvas), F64(column) * scale, 120.0 * scale).a == 255)
}

// The album's cards are developed one to a frame, so this is enough for a few.
pub fn develop_cards() { wait(100ms) }

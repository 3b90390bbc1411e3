// Helpers with which page tests read the canvases back.
import codec
import test_tabs { BrowserTab, TestColor, css }
import ../rules/camera { Photo, nobody }
import ../rules/runners { Color, Runner }

// A canvas that has a photograph's 400 columns and 240 rows. It's measured once, since that's slow.
pub type Sheet { tab: BrowserTab, canvas: Text, scale: F64 }

pub fn Sheet.new(tab: BrowserTab, selector: Str) -> Sheet {
  canvas = css(selector)
  Sheet { tab, canvas, scale: tab.bounding_box(canvas).width / 400.0 }
}

// This aims past a pixel's middle, since color_at refuses the first one's, whose x and y are both
// under 1.
pub fn Sheet.at(self, column: Int, row: Int) -> TestColor {
  @tab.color_at(@canvas, (F64(column) + 0.7) * @scale, (F64(row) + 0.7) * @scale)
}

fn Sheet.at_tick(self, tick: Int, row: Int) -> TestColor { @at(tick - 200, row) }

// The name of the photograph's color at a tick and a row, or "blank".
pub fn photo_at(tab: BrowserTab, tick: Int, row: Int) -> Text {
  name_of(layer_at(tab, "film", tick, row))
}

pub fn layer_at(tab: BrowserTab, name: Str, tick: Int, row: Int) -> TestColor {
  Sheet(tab, ".stage .{name}").at_tick(tick, row)
}

// The color of a card's photograph. `list` is "gallery" or "challenges", and has just one hung.
pub fn card_at(tab: BrowserTab, list: Str, tick: Int, row: Int) -> Text {
  name_of(Sheet(tab, ".{list} .film").at_tick(tick, row))
}

// Whether a card's canvas is inked at some columns of its middle row.
pub fn inked(tab: BrowserTab, selector: Str, columns: [Int]) -> List<Bool> {
  card = Sheet(tab, selector)
  columns.map(column => card.at(column, 120).a == 255)
}

// The color on the track, at a number of rows to the right of the slit.
pub fn track_at(tab: BrowserTab, before_slit: Int, row: Int) -> Text {
  scale = tab.bounding_box(css(".track")).width / 280.0
  name_of(tab.color_at(css(".track"), F64(140 + before_slit) * scale, (F64(row) + 0.5) * scale))
}

fn name_of(pixel: TestColor) -> Text {
  written = "#{pixel.r.hex(2)}{pixel.g.hex(2)}{pixel.b.hex(2)}"
  Color.all.first_where(color => color.css == written)?.name else "blank"
}

// The color of each point of a photograph, by column and then by row.
pub type Colors = List<List<TestColor>>

pub fn colors_of(photo: Photo, lineup: [Runner], blank: TestColor = TestColor {}) -> Colors {
  inks = lineup.map(runner => opaque(runner.color.css))
  photo.map(slice => slice.map(seen => if seen == nobody { blank } else { inks[seen] }))
}

// Reads a color such as "#f6efe0".
pub fn opaque(written: Str) -> TestColor {
  parts = codec.from_hex(written[1..]) else panic("a color is written in hex")
  TestColor { r: parts[0], g: parts[1], b: parts[2], a: 255 }
}

// Reads all 96,000 pixels of a layer, and gives the first column and row where it's wrong.
pub fn first_misprint(tab: BrowserTab, name: Str, expected: Colors) -> (Int, Int)? {
  layer = Sheet(tab, ".stage .{name}")
  for column in 0..400 {
    for row in 0..240 {
      if layer.at(column, row) != expected[column][row] { return (column, row) }
    }
  }

  none
}

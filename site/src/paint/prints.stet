// Saves a race's photograph as a file.
import browser
import widgets/toasts
import ./film
import ../rules/camera { columns, rows }
import ../rules/races { Race }

const enlargement = 3
const paper = "#f6efe0"

pub fn download(race: Race) {
  if await print(race) is some(png) {
    Files.download(File([png], "photo-finish.png"))
  } else {
    toasts.show("This browser couldn't make the file.", kind: :error)
  }
}

fn print(race: Race) -> Blob? {
  canvas = document.create_element("canvas")
  canvas.width = columns * enlargement
  canvas.height = rows * enlargement
  pen = try canvas.get_context("2d")
  pen.scale(enlargement, enlargement)
  film.paint(pen, race.film, race.lineup)
  pen.global_composite_operation = :destination_over
  pen.fill_style = paper
  pen.fill_rect(0, 0, columns, rows)
  await canvas.blob("image/png")
}

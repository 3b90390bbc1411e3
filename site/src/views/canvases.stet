// Each of these canvases paints itself again when what it shows has changed.
import browser
import ../paint/figures
import ../paint/film
import ../paint/silhouettes { Look }
import ../paint/track
import ../rules/camera { Photo, columns, rows }
import ../rules/judge { Silhouette }
import ../rules/runners { Runner }

// `paint` is given the pen when the canvas appears, and again whenever `subject` changes. A subject
// should borrow what's large, so that it isn't copied.
view Canvas<T: Equal + Copy>(
  subject: T,
  paint: later nonblocking fn(CanvasRenderingContext2D),
  ...canvas,
) {
  var pen: CanvasRenderingContext2D? = none

  task repaint {
    restart on @pen is none, subject

    paint(@pen else return)
  }

  <canvas ... on.mount={@pen = element.get_context("2d")}></canvas>
}

pub view Film(photo: Photo, lineup: List<Runner>, label: Str) {
  <Canvas
    class="film"
    width={columns}
    height={rows}
    role="img"
    aria-label={label}
    subject={(photo[..], lineup[..])}
    paint={pen => film.paint(pen, photo, lineup)}
  />
}

pub view Track(lineup: List<Runner>, tick: Int, selected: Int?) {
  <Canvas
    class="track"
    width={track.width * track.sharpness}
    height={rows * track.sharpness}
    role="img"
    aria-label="The track at tick {tick}"
    subject={(lineup[..], tick, selected)}
    paint={pen => track.paint(pen, lineup, tick, selected)}
  />
}

// A guide lies under or over the film, and is never part of the photograph.
pub view Guide(silhouette: Silhouette, look: Look, name: Literal) {
  <Canvas
    class={name}
    width={columns}
    height={rows}
    aria-hidden="true"
    subject={(silhouette[..], look)}
    paint={pen => silhouettes.paint(pen, silhouette, look)}
  />
}

pub view Badge(runner: Runner) {
  <Canvas
    class="shape"
    width={figures.badge_size}
    height={figures.badge_size}
    aria-hidden="true"
    subject={runner}
    paint={pen => figures.paint_badge(pen, runner)}
  />
}

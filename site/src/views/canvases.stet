// Each of these canvases paints itself again when what it shows has changed.
import browser
import ../paint/figures
import ../paint/film
import ../paint/silhouettes { Look }
import ../paint/track
import ../rules/camera { Photo, columns, rows }
import ../rules/judge { Silhouette }
import ../rules/runners { Runner }

pub view Film(photo: Photo, lineup: List<Runner>, label: Str) {
  var pen: CanvasRenderingContext2D? = none

  task repaint {
    restart on @pen is none, photo, lineup

    film.paint(@pen else return, photo, lineup)
  }

  <canvas
    class="film"
    width={columns}
    height={rows}
    role="img"
    aria-label={label}
    on.mount={@pen = element.get_context("2d")}
  ></canvas>
}

pub view Track(lineup: List<Runner>, tick: Int, selected: Int?) {
  var pen: CanvasRenderingContext2D? = none

  task repaint {
    restart on @pen is none, lineup, tick, selected

    track.paint(@pen else return, lineup, tick, selected)
  }

  <canvas
    class="track"
    width={track.width * track.sharpness}
    height={rows * track.sharpness}
    role="img"
    aria-label="The track at tick {tick}"
    on.mount={@pen = element.get_context("2d")}
  ></canvas>
}

// A guide lies under or over the film, and is never part of the photograph.
pub view Guide(silhouette: Silhouette, look: Look, name: Literal) {
  var pen: CanvasRenderingContext2D? = none

  task repaint {
    restart on @pen is none, silhouette, look

    silhouettes.paint(@pen else return, silhouette, look)
  }

  <canvas
    class={name}
    width={columns}
    height={rows}
    aria-hidden="true"
    on.mount={@pen = element.get_context("2d")}
  ></canvas>
}

pub view Badge(runner: Runner) {
  var pen: CanvasRenderingContext2D? = none

  task repaint {
    restart on @pen is none, runner

    figures.paint_badge(@pen else return, runner)
  }

  <canvas
    class="shape"
    width={figures.badge_size}
    height={figures.badge_size}
    aria-hidden="true"
    on.mount={@pen = element.get_context("2d")}
  ></canvas>
}

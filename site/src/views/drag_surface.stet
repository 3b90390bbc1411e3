// A clear sheet over the preview, on which images are moved by the pointer or the arrow keys.
import ../rules/camera { Photo, columns }
import ../rules/grips { Point, pick }
import ../state/editor { editor }

pub view DragSurface(work: editor, photo: Photo) {
  var is_over_image = false

  fn runner_under(event: PointerEvent) -> Int? {
    pick(photo, work.lineup, work.selected, point_of(event))
  }

  fn press(event: PointerEvent) {
    if event.button != 0 or work.held_by is not none { return }
    work.take_hold(runner_under(event) else return, event.id, point_of(event))
  }

  fn follow(event: PointerEvent) {
    if work.held_by == event.id {
      work.drag_to(point_of(event))
    } else {
      @is_over_image = runner_under(event) is not none
    }
  }

  <div
    class="surface"
    class.can-grab={@is_over_image}
    class.holding={work.held_by is not none}
    tabindex="0"
    role="application"
    aria-label="Drag a shape, or move the selected one with the arrow keys"
    on.pointerdown={press(event)}
    on.pointermove={follow(event)}
    on.pointerup={if work.held_by == event.id { work.settle() }}
    on.pointercancel={if work.held_by == event.id { work.cancel_drag() }}
    on.keydown.escape={work.cancel_drag()}
    on.keydown.left.prevent={work.nudge(:start, -1)}
    on.keydown.right.prevent={work.nudge(:start, 1)}
    on.keydown.up.prevent={work.nudge(:lane, -1)}
    on.keydown.down.prevent={work.nudge(:lane, 1)}
  ></div>
}

fn point_of(event: PointerEvent) -> Point {
  scale = F64(columns) / event.width

  // A drag can leave the photograph, but this far out every setting is already at its end.
  far = 2 * columns
  Point {
    column: (event.x * scale).floor().to_int_clamped(-far, far),
    row: (event.y * scale).floor().to_int_clamped(-far, far),
  }
}

// Every slider on the page is one of these. A browser moves a slider as soon as a finger lands on
// it, even to scroll, so this holds that notch back until the finger has slid along or has lifted.

// A browser has decided whether to scroll by the time that a finger has gone this many pixels.
const deciding_distance = 16.0

pub view Range(notch: Int, on.slide: Int, ...input) {
  var landing: PointerEvent? = none
  var is_holding_back = false
  var held_back: Int? = none
  live thumb: Int = @held_back else notch

  fn move_to(wanted: Int) {
    if @is_holding_back { @held_back = wanted } else { on.slide(wanted) }
  }

  fn follow(event: PointerEvent) {
    start = @landing else return
    across = (event.client_x - start.client_x).abs()
    down = (event.client_y - start.client_y).abs()
    if event.id == start.id and across > max(down, deciding_distance) { let_through() }
  }

  // A swipe up or down isn't a tap, even if the browser didn't scroll for it.
  fn lift(event: PointerEvent) {
    start = @landing else return
    if (event.client_y - start.client_y).abs() <= deciding_distance { let_through() }
  }

  fn let_through() {
    @is_holding_back = false
    if @held_back.take() is some(wanted) { on.slide(wanted) }
  }

  fn end_touch() {
    @is_holding_back = false
    @held_back = none
  }

  // A finger that scrolls gets a pointercancel, and then no pointermove or pointerup.
  <input
    type="range"
    ...
    value={@thumb}
    on.input={move_to(value)}
    on.touchstart={@is_holding_back = true}
    on.pointerdown={@landing = event}
    on.pointermove={follow(event)}
    on.pointerup={lift(event)}
    on.pointercancel={@held_back = none}
    on.touchend={end_touch()}
    on.touchcancel={end_touch()}
  />
}

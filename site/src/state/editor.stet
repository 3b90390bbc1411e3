// The lineup that's being worked on. A drag or a slide changes it many times, each of which is
// saved, and is then settled as one step to undo.
import extra/undo
import ./album
import ./draft { draft }
import ../rules/colors { painted }
import ../rules/grips { Grip, Point }
import ../rules/runners { Color, Runner, Setting }

// The first three parameters are the draft's. `on.touch` gives the selected runner whenever it's
// chosen or the lineup changes.
pub helper editor(
  key: Str,
  entry: album.entry?,
  lineup_in: fn(Str) -> List<Runner>,
  on.touch: Runner,
) {
  live saved = draft(key, entry, lineup_in, on.outside_change: adopt(@saved.lineup))
  pub var lineup: List<Runner> = @saved.lineup
  pub var selected = 0
  var settled: List<Runner> = @saved.lineup
  var grip: Grip? = none
  var history = undo.History<List<Runner>>.new()

  pub live runner = @lineup[@selected]
  pub live held_by = @grip?.pointer
  pub live can_undo = @history.can_undo() or @lineup != @settled
  pub live can_redo = @history.can_redo() and @lineup == @settled

  // The page can be left at any moment, even in the middle of a drag or a slide.
  tested claim @saved.lineup == @lineup

  task open { select(0) }

  pub fn select(position: Int) {
    @selected = position
    on.touch(@runner)
  }

  pub fn adjust(setting: Setting, notch: Int) {
    var moved = copy @runner
    moved.set(setting, notch)
    replace_runner(moved)
  }

  pub fn nudge(setting: Setting, notches: Int) {
    settle()
    adjust(setting, @runner.get(setting) + notches)
    settle()
  }

  pub fn paint(color: Color) {
    replace_lineup(painted(@lineup, @selected, color), @selected)
  }

  pub fn replace_runner(next: Runner) {
    if @grip is not none { settle() }
    put_runner(next)
  }

  fn put_runner(next: Runner) {
    @lineup[@selected] = next
    report_change(@selected)
  }

  pub fn replace_lineup(next: List<Runner>, select_position: Int) {
    settle()
    @lineup = next
    report_change(select_position)
    settle()
  }

  pub fn take_hold(position: Int, pointer: Int, at: Point) {
    settle()
    select(position)
    @grip = Grip { pointer, pressed_at: at, runner: @runner }
  }

  pub fn drag_to(at: Point) {
    moved = (@grip else return).dragged_to(at)
    if moved != @runner { put_runner(moved) }
  }

  pub fn cancel_drag() {
    if @grip is some(grip) { drag_to(grip.pressed_at) }
    settle()
  }

  // This ends any drag, so that it can't overwrite what a key or another finger does meanwhile.
  pub fn settle() {
    @grip = none
    if @lineup == @settled { return }
    @history.record(@settled)
    @settled = @lineup
  }

  // Takes up another tab's work. The history goes, or Undo would erase that work.
  fn adopt(other: List<Runner>) {
    @grip = none
    @history.clear()
    @lineup = other
    @settled = other
    select(min(@selected, other.size - 1))
  }

  pub fn step_back() {
    settle()
    if @history.undo(edit @lineup) { show_step() }
  }

  pub fn step_forward() {
    settle()
    if @history.redo(edit @lineup) { show_step() }
  }

  fn show_step() {
    report_change(first_difference(@lineup, @settled))
    @settled = @lineup
  }

  fn report_change(select_position: Int) {
    select(select_position)
    save()
  }

  pub fn save() { @saved.save(@lineup) }
}

// The position of the first runner that has changed, or else of the last runner.
fn first_difference(lineup: [Runner], earlier: [Runner]) -> Int {
  for position, runner in lineup {
    if earlier.get(position) != runner { return position }
  }

  lineup.size - 1
}

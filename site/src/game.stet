// The week that's being played, and the player's plan for it.
import storage
import extra/undo
import widgets/toasts
import ./rules/calendar { Hour, Partner }
import ./rules/chapters { chapters }
import ./rules/gifts { Keepsake }
import ./rules/journey { Handover }
import ./rules/layout { Layout, Point }
import ./rules/numbers { Series, WeekNumber, week_numbered }
import ./rules/plan { Card, Plan }
import ./rules/progress { Progress, read_whole, salvage }
import ./rules/stroke { Stroke }
import ./rules/town { Stop }

// What this tab can undo and redo in one week, and the plan that it left there.
data Edits { history: undo.History<Plan>, left: Plan }

const save_key = "progress"

// The slot reads a save whole or not at all, and so keeps a damaged text aside at the next save.
// Until then, the game goes on from what was salvaged.
live slot =
  storage.slot(save_key, Progress {}, from_text: read_whole, on.outside_change: cancel_stroke())

var damaged = damaged_text()
live salvaged = @damaged.map(text => salvage(text).filled_in(@slot.value.plans))
live progress = @salvaged?.progress else @slot.value

// The slot's own handler isn't run for a text that it can't read.
live other_tabs = storage.watch(save_key, on.outside_change: check_for_damage())

// Each tab has its own open week, though they share the plans.
pub var number: WeekNumber = @progress.last_opened
pub var pen = Partner.ada
pub var stroke: Stroke? = none
var edits = Map<Int, Edits>()

pub live week = week_numbered(@number)
live plan = @progress.plans.get(@number) else @week.start

// If another tab has changed the plan since, going back would overwrite that tab's work.
live history = if @edits.get(@number) is some(mine) and mine.left == @plan {
  mine.history
} else {
  undo.History<Plan>.new()
}

// The week of a series to go on with: the furthest that has been drawn on, or else the first.
pub fn furthest(series: Series) -> WeekNumber {
  @progress.plans.keys().filter(key => series.has(key)).max() else series.first
}

pub live solved_chapters = List.filled_by(chapters.size, index => {
  @progress.plans.get(index + 1) is some(plan) and chapters[index].story(plan).makes_sense()
})

// The plan as it would be if the pen were lifted now.
pub live shown_plan = if @stroke is some(stroke) { stroke.plan() } else { @plan }
pub live story = @week.story(@shown_plan)
pub live can_undo = @history.can_undo()
pub live can_redo = @history.can_redo()

// After a save that failed, the slot holds changes that are newer than the text.
fn damaged_text() -> Text? {
  if @slot.is_unreadable and not @slot.has_failed { Storage.get(:local, save_key) } else { none }
}

fn check_for_damage() {
  @slot.read_again()
  @damaged = damaged_text()
  if @salvaged?.notice() is some(notice) { tell_of_loss(notice) }
}

task check_on_opening { check_for_damage() }

action tell_of_loss(notice: Text) {
  skip if running for notice

  _ = await toasts.show_with_button(notice, "OK", kind: :warning, duration: 0s)

  // Otherwise a reload would find the same damage, and bring the notice back.
  save(_ => {})
}

fn save(make_change: pure fn(edit Progress)) {
  check_for_damage()
  var mended = copy @salvaged?.progress else return @slot.change(make_change)
  make_change(edit mended)

  // The slot doesn't write a value that it already has, even over a damaged text.
  if mended == @slot.value {
    @slot.set(Progress { ..mended, last_opened: if mended.last_opened == 1 { 2 } else { 1 } })
  }

  @slot.set(mended)
  @damaged = none
}

// Every change to the plan ends here. It drops any stroke, which began from the plan before.
fn keep(next: Plan, steps: undo.History<Plan>) {
  @stroke = none
  opened = @number
  @edits[opened] = Edits { history: steps, left: next }
  save(it => it.plans[opened] = next)
}

pub fn open_week(wanted: WeekNumber) {
  if wanted == @number { return }
  @stroke = none
  @number = wanted
  save(it => it.last_opened = wanted)
}

fn change_to(next: Plan) {
  var steps = copy @history
  if next != @plan { steps.record(@plan) }
  keep(next, steps)
}

pub fn undo_change() {
  var earlier = copy @plan, steps = copy @history
  if steps.undo(edit earlier) { keep(earlier, steps) }
}

pub fn redo_change() {
  var later = copy @plan, steps = copy @history
  if steps.redo(edit later) { keep(later, steps) }
}

pub fn start_over() { change_to(@week.start) }

pub fn show_solution() { change_to(@week.solution) }

pub fn toggle_choice(card: Card, keepsake: Keepsake, offer: Handover) {
  var next = copy @shown_plan
  next.toggle(card, keepsake, offer)
  change_to(next)
}

pub fn choose_pen(who: Partner) { @pen = who }

pub fn pull_line(hour: Hour, stop: Stop) {
  change_to(@plan.redrawn(@pen, @plan.lines.of(@pen).pulled(hour, stop), @week.hiding_place))
}

pub fn begin_stroke(layout: Layout, point: Point) {
  begun = Stroke(@plan, @week.spots(), @pen, layout, point, @week.hiding_place)
  @pen = begun.who
  @stroke = begun
}

pub fn move_stroke(layout: Layout, point: Point) {
  if edit @stroke is some(stroke) { stroke.drag_to(layout, point) }
}

pub fn finish_stroke() {
  if @stroke is some(stroke) { change_to(stroke.plan()) }
}

pub fn cancel_stroke() { @stroke = none }

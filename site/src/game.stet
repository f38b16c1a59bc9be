// The week that's being played, and the player's plan for it.
import extra/undo
import ./rules/calendar { Hour, Partner }
import ./rules/chapters { chapters }
import ./rules/gifts { Keepsake }
import ./rules/journey { Handover }
import ./rules/layout { Layout, Point }
import ./rules/numbers { Series, WeekNumber, week_numbered }
import ./rules/plan { Card, Plan }
import ./rules/stroke { Stroke }
import ./rules/town { Stop }
import ./saving { saved_progress }

// What this tab can undo and redo in one week, and the plan that it left there.
data Edits { history: undo.History<Plan>, left: Plan }

live saved = saved_progress(on.outside_change: cancel_stroke())

// Each tab has its own open week, though they share the plans.
pub var number: WeekNumber = @saved.progress.last_opened
pub var pen = Partner.ada
pub var stroke: Stroke? = none
var edits = Map<Int, Edits>()

pub live week = week_numbered(@number)
live plan = @saved.progress.plans.get(@number) else @week.start

// If another tab has changed the plan since, going back would overwrite that tab's work.
live history = if @edits.get(@number) is some(mine) and mine.left == @plan {
  mine.history
} else {
  undo.History<Plan>.new()
}

// The week of a series to go on with: the furthest that has been drawn on, or else the first.
pub fn furthest(series: Series) -> WeekNumber {
  @saved.progress.plans.keys().filter(key => series.has(key)).max() else series.first
}

pub live solved_chapters = List.filled_by(chapters.size, index => {
  @saved.progress.plans.get(index + 1) is some(plan) and chapters[index].story(plan).makes_sense()
})

// The plan as it would be if the pen were lifted now.
pub live shown_plan = if @stroke is some(stroke) { stroke.plan() } else { @plan }
pub live story = @week.story(@shown_plan)
pub live can_undo = @history.can_undo()
pub live can_redo = @history.can_redo()

// Every change to the plan ends here. It drops any stroke, which began from the plan before.
fn keep(next: Plan, steps: undo.History<Plan>) {
  @stroke = none
  opened = @number
  @edits[opened] = Edits { history: steps, left: next }
  @saved.change(it => it.plans[opened] = next)
}

pub fn open_week(wanted: WeekNumber) {
  if wanted == @number { return }
  @stroke = none
  @number = wanted
  @saved.change(it => it.last_opened = wanted)
}

fn change_to(next: Plan) {
  var steps = copy @history
  if next != @plan { steps.record(@plan) }
  keep(next, steps)
}

pub fn undo_change() {
  var earlier = copy @plan, steps = copy @history
  if steps.undo(edit earlier) { keep(earlier, steps) }
}

pub fn redo_change() {
  var later = copy @plan, steps = copy @history
  if steps.redo(edit later) { keep(later, steps) }
}

pub fn start_over() { change_to(@week.start) }

pub fn show_solution() { change_to(@week.solution) }

pub fn toggle_choice(card: Card, keepsake: Keepsake, offer: Handover) {
  var next = copy @shown_plan
  next.toggle(card, keepsake, offer)
  change_to(next)
}

pub fn choose_pen(who: Partner) { @pen = who }

pub fn pull_line(hour: Hour, stop: Stop) {
  change_to(@plan.redrawn(@pen, @plan.lines.of(@pen).pulled(hour, stop), @week.hiding_place))
}

pub fn begin_stroke(layout: Layout, point: Point) {
  begun = Stroke(@plan, @week.spots(), @pen, layout, point, @week.hiding_place)
  @pen = begun.who
  @stroke = begun
}

pub fn move_stroke(layout: Layout, point: Point) {
  if edit @stroke is some(stroke) { stroke.drag_to(layout, point) }
}

pub fn finish_stroke() {
  if @stroke is some(stroke) { change_to(stroke.plan()) }
}

pub fn cancel_stroke() { @stroke = none }

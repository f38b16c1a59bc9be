// The week that's being played, and the player's plan for it.
import extra/undo
import ./rules/calendar { Partner }
import ./rules/chapters { chapters }
import ./rules/gifts { Keepsake }
import ./rules/layout { Layout, Point }
import ./rules/meetings { Meeting }
import ./rules/plan { Plan }
import ./rules/stroke { Stroke }

pub var pen = Partner.ada
pub var stroke: Stroke? = none
var history = undo.History<Plan>.new()
var plan = chapters[0].start

pub live week = chapters[0]

// The plan as it would be if the pen were lifted now.
pub live shown_plan = if @stroke is some(stroke) { stroke.plan() } else { @plan }
pub live story = @week.story(@shown_plan)
pub live can_undo = @history.can_undo()
pub live can_redo = @history.can_redo()

// Every change to the plan ends here. It drops any stroke, which began from the plan before.
fn keep(next: Plan) {
  @stroke = none
  @plan = next
}

fn change_to(next: Plan) {
  if next != @plan { @history.record(@plan) }
  keep(next)
}

pub fn undo_change() {
  var earlier = copy @plan
  if @history.undo(edit earlier) { keep(earlier) }
}

pub fn redo_change() {
  var later = copy @plan
  if @history.redo(edit later) { keep(later) }
}

pub fn start_over() { change_to(@week.start) }

pub fn show_solution() { change_to(@week.solution) }

pub fn toggle_giver(meeting: Meeting, keepsake: Keepsake, who: Partner) {
  var next = copy @shown_plan
  next.set_giver(meeting, keepsake, if next.giver(meeting, keepsake) == who { none } else { who })
  change_to(next)
}

pub fn choose_pen(who: Partner) { @pen = who }

pub fn begin_stroke(layout: Layout, point: Point) {
  begun = Stroke(@plan, @week.spots(), @pen, layout, point)
  @pen = begun.who
  @stroke = begun
}

pub fn move_stroke(layout: Layout, point: Point) {
  if edit @stroke is some(stroke) { stroke.move_to(layout.nearest(point)) }
}

pub fn finish_stroke() {
  if @stroke is some(stroke) { change_to(stroke.plan()) }
}

pub fn cancel_stroke() { @stroke = none }

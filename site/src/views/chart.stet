import ../game
import ../rules/calendar { Hour, Partner, instant_name, last_instant }
import ../rules/layout { Layout, Point, pairs }
import ../rules/town { Stop, last_stop, place_at }
import ../screen
import ./grid { Grid }
import ./marks { Glow, Heart, HidingPlace, Line, Markers, Threads }

// A finger that has moved this far sideways is drawing.
const sideways_slack = 12.0

pub view Chart(layout: Layout) {
  // The pointer that's drawing. A second finger is ignored.
  var pointer: Int? = none

  // Where a finger came down on the tall chart, until it's clear that it isn't scrolling.
  var undecided: Point? = none
  var hovered: (Hour, Stop)? = none

  // The hour that the arrow keys are working on.
  var cursor: Hour = 0
  live cursor_stop = game.story.lines.of(game.pen).stops[@cursor]

  fn point_of(event: PointerEvent) -> Point {
    Point { x: event.x * layout.width / event.width, y: event.y * layout.height / event.height }
  }

  fn press(event: PointerEvent) {
    is_busy = game.stroke is not none or @undecided is not none
    if event.button != 0 or is_busy or not layout.covers(point_of(event)) { return }

    // A finger or a stylus that lands on a gliding page is only there to stop it.
    if (event.touch or event.pen) and screen.is_gliding { return }
    @pointer = event.id
    @undecided = point_of(event)
    if layout == :wide or not event.touch { start_drawing() }
  }

  fn start_drawing() {
    if @undecided.take() is some(point) { game.begin_stroke(layout, point) }
  }

  fn move(event: PointerEvent) {
    point = point_of(event)
    @hovered = if layout.covers(point) and not event.touch { layout.nearest(point) } else { none }
    if @pointer != event.id { return }
    if @undecided is some(start) and (point.x - start.x).abs() > sideways_slack { start_drawing() }
    game.move_stroke(layout, point)
  }

  fn release(event: PointerEvent, is_canceled: Bool = false) {
    if @pointer != event.id { return }
    if is_canceled {
      @undecided = none
      game.cancel_stroke()
    } else {
      start_drawing()

      // A click on a heart leads to that meeting's card.
      if game.stroke is some(stroke) and stroke.is_resting and stroke.heart is some(index) {
        Window.focus("meeting-{index}")
      }

      game.finish_stroke()
    }
  }

  fn steer(event: KeyEvent) {
    (right, down) = arrow(event.key) else return
    event.prevent_default()
    (later, further) = if layout == :wide { (right, down) } else { (down, right) }
    @cursor = Hour.of(@cursor + later) else return
    if further != 0 {
      game.pull_line(@cursor, Stop.of(@cursor_stop + further) else return)
    }
  }

  story = game.story

  <svg
    id="chart"
    viewBox="0 0 {layout.width} {layout.height}"
    role="application"
    tabindex="0"
    aria-label="Chart of the week"
    class={layout.name}
    on.keydown={steer(event)}
    on.pointerdown={press(event)}
    on.pointermove={move(event)}
    on.pointerup={release(event)}
    on.pointercancel={release(event, is_canceled: true)}
    on.pointerleave={@hovered = none}
  >
    <Grid layout={layout}/>
    if story.hiding_place is some(place) { <HidingPlace layout={layout} place={place}/> }
    if game.stroke is some(stroke) {
      <Reach layout={layout} who={stroke.who} tip={stroke.tip}/>
    }
    for index, meeting in story.meetings key index {
      <Glow layout={layout} route={story.lines.ada} meeting={meeting}/>
    }
    <Threads layout={layout} story={story}/>
    for who in Partner.all {
      <Line layout={layout} who={who} route={story.lines.of(who)}/>
    }
    for index, meeting in story.meetings key index {
      <Heart
        layout={layout}
        route={story.lines.ada}
        meeting={meeting}
        index={index}
        count={story.meetings.size}
      />
    }
    <Markers layout={layout} story={story}/>
    <g class="hovered">
      if @hovered is some(tip) { <Nib layout={layout} tip={tip}/> }
    </g>
    <g class="cursor"><Nib layout={layout} tip={(@cursor, @cursor_stop)}/></g>
  </svg>
  <p id="cursor-reading" class="sr-only" aria-live="polite">
    "{game.pen.title} is at {place_at(@cursor_stop).mention} on {instant_name(2 * @cursor)}."
  </p>
}

table arrow(key: Str) -> (Int, Int)? {
  "ArrowLeft"  => (-1, 0)
  "ArrowRight" => (1, 0)
  "ArrowUp"    => (0, -1)
  "ArrowDown"  => (0, 1)
  else         => none
}

// Rings a point, and names it in the chart's corner if there's room.
view Nib(layout: Layout, tip: (Hour, Stop)) {
  at = layout.point(F64(2 * tip.0), F64(2 * tip.1))

  <circle class="nib {game.pen.name}" cx={at.x} cy={at.y} r="8"/>
  if layout == :wide {
    <text class="reading" x="10" y="51">{instant_name(2 * tip.0)}</text>
  }
}

// Shades all that's within walking distance of the pen, both before and after.
view Reach(layout: Layout, who: Partner, tip: (Hour, Stop)) {
  fn edge(direction: Int) -> List<Point> {
    // The paper reaches one instant past each end of the week.
    List.filled_by(last_instant + 3, step => {
      instant = step - 1
      position = 2 * tip.1 + direction * (instant - 2 * tip.0).abs()
      layout.point(F64(instant), F64(position.clamp(-1, 2 * last_stop + 1)))
    })
  }

  <polygon class="reach {who.name}" points={pairs(edge(-1) + edge(1).reversed())}/>
}

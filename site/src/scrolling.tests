// Drawing never scrolls the page, and scrolling never draws. A step that's aimed at the chart would
// scroll it into view first, so these are aimed at the body, which always fills the window.
import random
import test_tabs { BrowserTab, css, wait }
import ./helpers {
  Screen, chart, draw_solution, is_solved, is_tall, line_of, open_fresh, open_plan, tall_x_of,
  tall_y_of, x_of, y_of,
}
import ./rules/layout { Point }
import ./rules/samples { Kind }

with test_tabs

table Device | screen: Screen {
  phone      | Screen { width: 390, height: 750, has_touch: true }
  tablet     | Screen { width: 900, height: 600, has_touch: true }
  laptop     | Screen { width: 1366, height: 650, has_touch: false }
  monitor    | Screen { width: 1200, height: 2200, has_touch: false }
}

fn body() -> Text { css("body") }

fn open_solution(device: Device, week: Int) -> BrowserTab {
  tab = open_fresh(week, device.screen)
  draw_solution(tab)
  tab
}

fn scrolled_by(tab: BrowserTab) -> F64 { -tab.bounding_box(body()).y }

// Scrolls to this far from the page's top, and lets it come to rest.
fn scroll_to(tab: BrowserTab, top: F64) {
  tab.scroll_by(body(), 0.0, top - scrolled_by(tab))
  wait(1s)
}

// Where a point of the chart is in the window, as things stand.
fn on_screen(tab: BrowserTab, hour: Int, stop: Int) -> Point {
  box = tab.bounding_box(chart())
  (x, y, width) = if is_tall(tab) {
    (tall_x_of(stop), tall_y_of(hour), 380.0)
  } else {
    (x_of(hour), y_of(stop), 976.0)
  }

  Point { x: box.x + x * box.width / width, y: box.y + y * box.width / width }
}

// Drags straight across the window, and expects the chart to stay still all the while. With no
// moves, it's a tap or a click.
fn drag(tab: BrowserTab, device: Device, from: Point, to: Point, moves: Int = 12) {
  before = tab.bounding_box(chart())
  if device.screen.has_touch {
    tab.finger_down(body(), from.x, from.y + scrolled_by(tab))
  } else {
    tab.point_at(body(), from.x, from.y + scrolled_by(tab))
    tab.pointer_down()
  }

  for move in 1..=moves {
    expect tab.bounding_box(chart()) == before
    share = F64(move) / F64(moves)
    (x, y) = (from.x + (to.x - from.x) * share, from.y + (to.y - from.y) * share + scrolled_by(tab))
    if device.screen.has_touch { tab.finger_move(body(), x, y) } else { tab.point_at(body(), x, y) }
  }

  if device.screen.has_touch { tab.finger_up() } else { tab.pointer_up() }
  expect tab.bounding_box(chart()) == before
}

test "on a scrolled phone, a sideways drag or a tap draws the same line, and the chart stays still" {
  tab = open_solution(:phone, 5)
  scroll_to(tab, 500.0)
  (stop, moves) = each((3, 12), (6, 0))
  drag(tab, :phone, on_screen(tab, 17, stop), on_screen(tab, 17, 6), moves: moves)
  expect scrolled_by(tab) == 500.0
  expect line_of(tab, "ada") == "3333 3332 2222 2234 5654 4566 6666" and is_solved(tab)
}

test "on a scrolled phone, a short drag keeps all four handovers" {
  tab = open_solution(:phone, 6)
  scroll_to(tab, 650.0)
  drag(tab, :phone, on_screen(tab, 17, 5), on_screen(tab, 17, 6))
  expect scrolled_by(tab) == 650.0
  expect line_of(tab, "otto") == "5543 2100 0000 1234 5666 6555 4434"
  expect tab.count(css(".outcome.success")) == 4
}

test "in a scrolled window, the mouse and the keys draw the same line, and the chart stays still" {
  tab = open_solution(:laptop, 7)
  tab.click("Draw Otto")
  tab.focus(chart())
  scroll_to(tab, 250.0)
  if each(true, false) {
    drag(tab, :laptop, on_screen(tab, 17, 5), on_screen(tab, 17, 3))
  } else {
    for _ in 0..17 { tab.press("right") }
    for _ in 0..2 { tab.press("up") }
  }

  expect scrolled_by(tab) == 250.0
  expect line_of(tab, "otto") == "4432 2222 2222 3344 4345 6665 4322"
}

fn open_sample(device: Device, seed: Int) -> BrowserTab {
  drawn = [Kind.plain, :apart][seed % 2].sample(seed)
  open_plan(drawn.number, drawn.plan, device.screen)
}

test "no drag moves the chart, whatever part of it shows" {
  set_time_limit(3m)
  (device, seed) = (each(Device.all), each(0..3))
  tab = open_sample(device, seed)
  var rng = random.new(seed)
  for _ in 0..6 {
    // A finger leaves the focus where it is, which may be on a card that it rubs out.
    choice = css(".desk-meetings li:last-child .gift-0 button:last-child")
    if tab.count(choice) == 1 { tab.focus(choice) }
    (hour, stop) = (rng.below(28), rng.below(7))
    depth = on_screen(tab, hour, stop).y + scrolled_by(tab)
    scroll_to(tab, depth - F64(5 + rng.below(min(300, device.screen.height - 10))))

    // On the tall chart, a finger only draws if it sets off sideways.
    goal =
      on_screen(tab, if is_tall(tab) { hour } else { rng.below(28) }, (stop + 1 + rng.below(6)) % 7)
    drag(tab, device, on_screen(tab, hour, stop), Point { ..goal, y: max(goal.y, 1.0) }, moves: 3)
  }

  expect tab.is_enabled("Undo")
}

test "no arrow key moves the chart, from the top of the page to its very end" {
  set_time_limit(3m)
  (device, seed) = (each(Device.all), each(0..2))
  tab = open_sample(device, seed)
  tab.focus(chart())
  var rng = random.new(seed)
  for quarters in [0, 1, 2, 3, 4, 4, 4] {
    scroll_to(
      tab,
      (tab.bounding_box(body()).height - F64(device.screen.height)) * F64(quarters) / 4.0,
    )
    before = tab.bounding_box(chart())
    pull = ["up", "down", "left", "right"][rng.below(2) + 2 * Int(is_tall(tab))]
    for key in List.filled(3, if is_tall(tab) { "down" } else { "right" }) + List.filled(4, pull) {
      tab.press(key)
      expect tab.bounding_box(chart()) == before
    }
  }

  expect tab.is_enabled("Undo")
}

test "a card stays under the finger when its choice brings the verdict in above it" {
  tab = open_solution(:phone, 1)
  choice = "Ada gives the bouquet, Friday noon"
  scroll_to(tab, scrolled_by(tab) + tab.bounding_box(choice).y - 100.0)
  before = tab.bounding_box(choice).y
  for is_chosen in [false, true] {
    tab.tap(choice)
    expect is_solved(tab) == is_chosen and (tab.bounding_box(choice).y - before).abs() < 1.0
  }
}

test "a phone that's turned at the end of the page isn't left with a blank screen" {
  tab = open_solution(:phone, 6)
  scroll_to(tab, 9000.0)
  tab.resize(750, 390)
  wait(1s)
  expect 0.0 < tab.bounding_box("Keep the diaries").y < 390.0
}

// A test's finger can't flick, so this scrolls as a flick does, by a little in each frame.
fn glide(tab: BrowserTab, frames: Int, step: F64) {
  for _ in 0..frames {
    tab.scroll_by(body(), 0.0, step)
    wait(16ms)
  }
}

test "a touch that stops the gliding page draws nothing, and a tap a second later does" {
  tab = open_solution(:phone, 1)
  scroll_to(tab, 0.0)
  (line, save) = (line_of(tab, "ada"), tab.stored(:local, "progress"))
  glide(tab, 18, 23.0)
  spot = Point { x: 350.0, y: 300.0 }
  drag(tab, :phone, spot, spot, moves: 0)
  expect (line_of(tab, "ada"), tab.stored(:local, "progress")) == (line, save)
  expect is_solved(tab)
  wait(1s)
  drag(tab, :phone, spot, spot, moves: 0)
  expect line_of(tab, "ada") == "4433 2222 3456 5432 2332 2222 2222"
}

// All that a touch on the chart can change. One on a heart scrolls to its card.
fn state_of(tab: BrowserTab) -> (Text?, Text?, F64) {
  (tab.stored(:local, "progress"), tab.attribute("Draw Otto", "aria-pressed"), scrolled_by(tab))
}

// Where a finger lands on week 1's solution, and where it lifts.
table Touch    | hour: Int | from: Int | to: Int {
  tap_on_paper | 18        | 6         | 6
  tap_on_heart | 17        | 3         | 3
  tap_on_otto  | 14        | 4         | 4
  drag         | 18        | 6         | 4
}

fn touch(tab: BrowserTab, kind: Touch, held_for: Duration) {
  (from, to) = (on_screen(tab, kind.hour, kind.from), on_screen(tab, kind.hour, kind.to))
  tab.finger_down(body(), from.x, from.y + scrolled_by(tab))
  wait(held_for)
  if from != to { tab.finger_move(body(), to.x, to.y + scrolled_by(tab)) }
  tab.finger_up()
}

test "a touch does nothing if it lands on a moving page, however long it stays, and works at rest" {
  set_time_limit(2m)
  (device, kind) = (each(Device.phone, :tablet), each(Touch.all))
  tab = open_solution(device, 1)
  for (frames, step, held_for) in [(2, 30.0, 0ms), (5, -20.0, 50ms), (25, 1.0, 400ms)] {
    scroll_to(tab, 300.0)
    glide(tab, frames, step)
    before = state_of(tab)
    touch(tab, kind, held_for)
    expect (frames, state_of(tab)) == (frames, before)
  }

  glide(tab, 2, 1.0)
  wait(150ms)
  at_rest = state_of(tab)
  touch(tab, kind, 0ms)
  expect state_of(tab) != at_rest
}

test "the mouse draws straight after its wheel has scrolled" {
  tab = open_solution(:laptop, 1)
  scroll_to(tab, 0.0)
  glide(tab, 3, 20.0)
  drag(tab, :laptop, on_screen(tab, 26, 0), on_screen(tab, 26, 0), moves: 0)
  expect line_of(tab, "ada") == "4433 2222 2222 1122 2332 2222 2101"
}

// Drawing never scrolls the page. A step that's aimed at the chart would scroll it into view first,
// so these are aimed at the body, which always fills the window.
import test_tabs { BrowserTab, css, open_blank_tab, wait }
import ./helpers { chart, is_tall, line_of, save_text, tall_x_of, tall_y_of, x_of, y_of }
import ./rules/layout { Point }

with test_tabs

table Device | width: Int | height: Int | has_touch: Bool {
  phone      | 390        | 750         | true
  laptop     | 1366       | 650         | false
}

const solved = "It all makes sense, both ways."

fn body() -> Text { css("body") }

fn open_solution(device: Device, week: Int) -> BrowserTab {
  tab = open_blank_tab()
  if device.has_touch { tab.add_touch_screen() }
  tab.resize(device.width, device.height)
  tab.store(:local, "progress", save_text("{week}", []))
  tab.visit("/")
  for label in ["Hint", "Draw a solution for me"] { tab.click(label) }
  tab
}

fn scrolled_by(tab: BrowserTab) -> F64 { -tab.bounding_box(body()).y }

// Scrolls to this far from the page's top, and lets it come to rest.
fn scroll_to(tab: BrowserTab, top: F64) {
  tab.scroll_by(body(), 0.0, top - scrolled_by(tab))
  wait(1s)
}

// Where a point of the chart is in the window, as things stand.
fn on_screen(tab: BrowserTab, hour: Int, stop: Int) -> Point {
  box = tab.bounding_box(chart())
  (x, y, width) = if is_tall(tab) {
    (tall_x_of(stop), tall_y_of(hour), 380.0)
  } else {
    (x_of(hour), y_of(stop), 976.0)
  }

  Point { x: box.x + x * box.width / width, y: box.y + y * box.width / width }
}

// Drags straight across the window, and expects the chart to stay still all the while. With no
// moves, it's a tap or a click.
fn drag(tab: BrowserTab, device: Device, from: Point, to: Point, moves: Int = 12) {
  before = tab.bounding_box(chart())
  if device.has_touch {
    tab.finger_down(body(), from.x, from.y + scrolled_by(tab))
  } else {
    tab.point_at(body(), from.x, from.y + scrolled_by(tab))
    tab.pointer_down()
  }

  for move in 1..=moves {
    expect tab.bounding_box(chart()) == before
    share = F64(move) / F64(moves)
    (x, y) = (from.x + (to.x - from.x) * share, from.y + (to.y - from.y) * share + scrolled_by(tab))
    if device.has_touch { tab.finger_move(body(), x, y) } else { tab.point_at(body(), x, y) }
  }

  if device.has_touch { tab.finger_up() } else { tab.pointer_up() }
  expect tab.bounding_box(chart()) == before
}

test "on a scrolled phone, a sideways drag or a tap draws the same line, and the chart stays still" {
  tab = open_solution(:phone, 5)
  scroll_to(tab, 500.0)
  (stop, moves) = each((3, 12), (6, 0))
  drag(tab, :phone, on_screen(tab, 17, stop), on_screen(tab, 17, 6), moves: moves)
  expect scrolled_by(tab) == 500.0
  expect line_of(tab, "ada") == "3333 3332 2222 2234 5654 4566 6666" and tab.is_visible(solved)
}

test "on a scrolled phone, a short drag keeps all four handovers" {
  tab = open_solution(:phone, 6)
  scroll_to(tab, 650.0)
  drag(tab, :phone, on_screen(tab, 17, 5), on_screen(tab, 17, 6))
  expect scrolled_by(tab) == 650.0
  expect line_of(tab, "otto") == "5543 2100 0000 1234 5666 6555 4434"
  expect tab.count(css(".outcome.success")) == 4
}

test "in a scrolled window, the mouse and the keys draw the same line, and the chart stays still" {
  tab = open_solution(:laptop, 7)
  tab.click("Draw Otto")
  tab.focus(chart())
  scroll_to(tab, 250.0)
  if each(true, false) {
    drag(tab, :laptop, on_screen(tab, 17, 5), on_screen(tab, 17, 3))
  } else {
    for _ in 0..17 { tab.press("right") }
    for _ in 0..2 { tab.press("up") }
  }

  expect scrolled_by(tab) == 250.0
  expect line_of(tab, "otto") == "4432 2222 2222 3344 4345 6665 4322"
}

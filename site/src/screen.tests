import test_tabs { BrowserTab, css, open_blank_tab }
import ./helpers { chart }

with test_tabs

fn open_phone() -> BrowserTab {
  tab = open_blank_tab()
  tab.add_touch_screen()
  tab.resize(390, 800)
  tab.visit("/")
  tab
}

// On the tall chart, places run across and hours run down.
fn x_of(stop: Int) -> F64 { F64(72 + 47 * stop) }
fn y_of(hour: Int) -> F64 { F64(92 + 30 * hour) }

test "on a phone, a tap or a sideways drag draws" {
  tab = open_phone()
  tab.finger_down(chart(), x_of(1), y_of(13))
  tab.finger_up()
  expect tab.count(css(".marker.origin.done")) == 1
  tab.finger_down(chart(), x_of(5), y_of(18))
  tab.finger_move(chart(), x_of(2), y_of(18))
  tab.finger_up()
  expect tab.texts(css(".meeting h3")) == ["Monday midnight", "Friday dusk"]
}

test "on a phone, scrolling over the chart doesn't draw" {
  tab = open_phone()
  tab.finger_down(chart(), x_of(0), y_of(8))
  tab.finger_move(chart(), x_of(0), y_of(2))
  tab.finger_up()
  expect tab.is_disabled("Undo")
}

test "the busiest week fits a phone, and the chart turns with the window" {
  tab = open_phone()
  for label in ["Week 6", "Hint", "Draw a solution for me"] { tab.click(label) }
  expect not tab.overflows_horizontally(css("html"))
  expect tab.attribute(chart(), "viewBox") == "0 0 380 946"
  tab.resize(800, 390)
  expect tab.attribute(chart(), "viewBox") == "0 0 976 420"
  expect not tab.overflows_horizontally(css("html"))
}

test "on a phone, a second finger doesn't draw in place of the first" {
  tab = open_phone()
  tab.finger_down(chart(), x_of(1), y_of(13))
  tab.finger_down(chart(), x_of(6), y_of(10), finger: 2)
  tab.finger_up(finger: 2)
  expect tab.is_disabled("Undo")
  tab.finger_up()
  expect tab.count(css(".marker.origin.done")) == 1
}

import test_tabs { css, wait }
import ./helpers { Screen, chart, draw_solution, open_page, tall_x_of, tall_y_of }

with test_tabs

const phone = Screen { width: 390, height: 800, has_touch: true }

test "on a phone, a tap or a sideways drag draws" {
  tab = open_page(screen: phone)
  tab.finger_down(chart(), tall_x_of(1), tall_y_of(13))
  tab.finger_up()
  expect tab.count(css(".marker.origin.done")) == 1
  tab.finger_down(chart(), tall_x_of(5), tall_y_of(18))
  tab.finger_move(chart(), tall_x_of(2), tall_y_of(18))
  tab.finger_up()
  expect tab.texts(css(".meeting h3")) == ["Monday midnight", "Friday dusk"]
}

test "on a phone, scrolling over the chart doesn't draw" {
  tab = open_page(screen: phone)
  tab.finger_down(chart(), tall_x_of(0), tall_y_of(8))
  tab.finger_move(chart(), tall_x_of(0), tall_y_of(2))
  tab.finger_up()
  expect tab.is_disabled("Undo")

  // Once the page is at rest, the chart isn't left waiting for that finger.
  wait(1s)
  tab.finger_down(chart(), tall_x_of(1), tall_y_of(13))
  tab.finger_up()
  expect tab.count(css(".marker.origin.done")) == 1
}

test "the busiest week fits a phone, and the chart turns with the window" {
  tab = open_page(screen: phone)
  tab.click("Week 6")
  draw_solution(tab)
  expect not tab.overflows_horizontally(css("html"))
  expect tab.attribute(chart(), "viewBox") == "0 0 380 946"
  tab.resize(800, 390)
  expect tab.attribute(chart(), "viewBox") == "0 0 976 420"
  expect not tab.overflows_horizontally(css("html"))
}

test "on a phone, a second finger doesn't draw in place of the first" {
  tab = open_page(screen: phone)
  tab.finger_down(chart(), tall_x_of(1), tall_y_of(13))
  tab.finger_down(chart(), tall_x_of(6), tall_y_of(10), finger: 2)
  tab.finger_up(finger: 2)
  expect tab.is_disabled("Undo")
  tab.finger_up()
  expect tab.count(css(".marker.origin.done")) == 1
}

test "a second finger never draws, whenever it comes and goes" {
  set_time_limit(2m)
  tab = open_page(screen: phone)
  gestures: List<List<(Int, Int)>> = [[(1, 13)], [(2, 13), (1, 13)]]
  first_finger = gestures[each(0..2)]
  (comes_at, leaves_first) = (each(0..first_finger.size), each(false, true))
  for index, (stop, hour) in first_finger {
    if index == 0 {
      tab.finger_down(chart(), tall_x_of(stop), tall_y_of(hour))
    } else {
      tab.finger_move(chart(), tall_x_of(stop), tall_y_of(hour))
    }

    if index == comes_at {
      tab.finger_down(chart(), tall_x_of(6), tall_y_of(10), finger: 2)
    }

    if index == comes_at and leaves_first { tab.finger_up(finger: 2) }
  }

  tab.finger_up()
  if not leaves_first { tab.finger_up(finger: 2) }

  // A finger that moves while both are down is a pinch, which the browser takes for zooming.
  is_pinch = not leaves_first and comes_at < first_finger.size - 1
  expect tab.is_disabled("Undo") == is_pinch and tab.count(css(".meeting")) == 1
  expect tab.count(css(".marker.origin.done")) == Int(not is_pinch)
}

test "on a phone, the verdict and the goals come between the chart and the cards" {
  tab = open_page(screen: phone)
  tab.click(each("Week 6", "Weeks apart"))
  draw_solution(tab)
  tops = ["#chart", ".verdict", "[aria-label=Goals]", ".desk-meetings"].map(
    it => tab.bounding_box(css(it)).y
  )
  expect tops[0] < tops[1] < tops[2] < tops[3]
  expect not tab.overflows_horizontally(css("html"))
}

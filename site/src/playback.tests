import test_tabs { becomes_true, css, open_tab, wait }
import ./helpers { draw_solution }

with test_tabs

test "the town shows where they are, and who is carrying what" {
  tab = open_tab("/")
  draw_solution(tab)
  tab.type("Time of the week", "27")
  expect tab.name_of(css("#street"))
    == "On Thursday afternoon, Ada is between the chapel and the library and Otto is at the café."
  expect tab.attribute(css(".figure.ada"), "transform") == "translate(268,178)"
  expect tab.count(css(".figure.ada .carried")) == 1
    and tab.count(css(".figure.otto .carried")) == 1
  tab.type("Time of the week", "20")
  expect tab.count(css(".figure.ada .carried")) == 0
    and tab.count(css(".figure.otto .carried")) == 1
  tab.click("Week 2")
  expect tab.value("Time of the week") == "0"
}

test "Otto's week plays backward, stopping for his diary, and then ends" {
  set_time_limit(2m)
  tab = open_tab("/")
  tab.set_frame_rate(5)
  tab.click("Live it as Otto")
  expect tab.texts(css(".subtitle b")) == ["Sunday midnight"]
  expect becomes_true(1m, () => tab.has_text(css(".subtitle"), "Met Ada at the market."))
  expect tab.texts(css(".now .when")) == ["Monday midnight", "Monday midnight"]
  expect becomes_true(20s, () => tab.attribute("Live it as Otto", "aria-pressed") == "false")
  expect tab.has_text(css(".subtitle"), "Ended my week at the library.")
}

test "a pause holds the time, and playing goes on from there" {
  tab = open_tab("/")
  tab.set_frame_rate(5)
  tab.type("Time of the week", "20")
  tab.click("Live it as Ada")
  expect becomes_true(3s, () => tab.value("Time of the week") == "22")
  tab.click("Live it as Ada")
  wait(5s)
  expect tab.value("Time of the week") == "22"
  tab.click("Live it as Ada")
  expect becomes_true(2s, () => tab.value("Time of the week") == "23")
}

test "a solved week can be watched, and the next week stops it" {
  tab = open_tab("/")
  tab.set_frame_rate(5)
  draw_solution(tab)
  for label in ["Live it as Otto", "Watch it"] { tab.click(label) }
  expect tab.has_text(css(".subtitle"), "Began my week at the café")
  expect becomes_true(5s, () => tab.value("Time of the week") == "2")
  tab.click("Next week")
  wait(5s)
  expect tab.value("Time of the week") == "0"
}

test "Watch it, while the week is already playing, starts again with the diary's first words" {
  tab = open_tab("/")
  tab.set_frame_rate(5)
  draw_solution(tab)
  tab.type("Time of the week", "40")
  tab.click("Live it as Ada")
  wait(1200ms)
  tab.click("Watch it")
  wait(1s)
  expect tab.has_text(css(".subtitle"), "Began my week at the café")
  expect becomes_true(6s, () => tab.has_text(css(".subtitle"), "Met Otto at the market."))
}

test "whatever was playing, a fresh start stops to read each passage" {
  set_time_limit(2m)
  tab = open_tab("/")
  tab.set_frame_rate(5)
  draw_solution(tab)
  playing = each("Live it as Ada", "Live it as Otto")
  tab.click(playing)

  // By then it's reading the opening, or walking, or past the first passages.
  wait(each(1500ms, 3s, 15s))
  is_paused = each(false, true)
  if is_paused { tab.click(playing) }
  tab.click("Watch it")
  for words in ["Began my week at the café", "Met Otto at the market."] {
    expect becomes_true(6s, () => tab.has_text(css(".subtitle"), words))
    wait(1500ms)
    expect tab.has_text(css(".subtitle"), words)
  }
}

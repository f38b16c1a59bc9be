import test_tabs { css, open_tab }

with test_tabs

test "the town shows where they are, and who is carrying what" {
  tab = open_tab("/")
  for label in ["Hint", "Draw a solution for me"] { tab.click(label) }
  tab.type("Time of the week", "27")
  expect tab.name_of(css("#street"))
    == "On Thursday afternoon, Ada is between the chapel and the library and Otto is at the café."
  expect tab.attribute(css(".figure.ada"), "transform") == "translate(268,178)"
  expect tab.count(css(".figure.ada .carried")) == 1
    and tab.count(css(".figure.otto .carried")) == 1
  tab.type("Time of the week", "20")
  expect tab.count(css(".figure.ada .carried")) == 0
    and tab.count(css(".figure.otto .carried")) == 1
  tab.click("Week 2")
  expect tab.value("Time of the week") == "0"
}

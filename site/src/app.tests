import test_tabs { css, open_tab }
import ./page_helpers { marks_of }

with test_tabs

test "the first example has a mark for each of its students" {
  tab = open_tab("/")
  expect ["first", "second", "third", "fourth"].map(group => marks_of(tab, group))
    == [150, 150, 150, 0]
  expect tab.texts(css("#board text"))[..4] == ["0", "40", "2", "50"]
}

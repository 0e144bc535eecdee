import test_tabs { BrowserTab, css, open_tab }
import ./examples { Example }
import ./page_helpers { board, open_example, point_at_cell, saved_study, text_of, trend_rows }

with test_tabs

fn open_laptop() -> BrowserTab {
  tab = open_tab("/")
  tab.resize(1366, 768)
  tab
}

test "a double click on an example opens it as it comes, as one step of Undo" {
  (example, everyone) = each(
    (Example.exercise, "Everyone 440 "),
    (Example.hiring, "Everyone 600 "),
    (Example.sleep, "Everyone 480 "),
  )
  tab = open_laptop()
  tab.click("Examples")
  tab.double_click(example.title)
  expect trend_rows(tab)[0].starts_with(everyone) and saved_study(tab) == example.study()
  if example == :exercise {
    expect text_of(tab, "#headline") == "Every group runs against the overall trend"
  }

  tab.click("Undo")
  expect saved_study(tab) == Example.grades.study() and tab.is_disabled("Undo")

  tab.click("Fine")
  point_at_cell(tab, 0, 0)
  tab.double_click(board)
  expect trend_rows(tab)[0].starts_with("Everyone 452 ")
}

test "a separate click straight after choosing an example paints, even in the same place" {
  tab = open_laptop()
  open_example(tab, Example.exercise.title)
  tab.pointer_down()
  tab.pointer_up()
  expect trend_rows(tab)[0].starts_with("Everyone 445 ")
}

import json
import test_tabs { BoundingBox, BrowserTab, css, open_tab, wait }
import ./examples { Example }
import ./page_helpers {
  board, not_a_study, open_example, open_text, point_at_cell, saved_study, text_of, trend_rows,
}
import ./study { Study }
import ./words { Words }

with test_tabs

fn open_laptop() -> BrowserTab {
  tab = open_tab("/")
  tab.resize(1366, 768)
  tab
}

test "a double click on an example opens it as it comes, as one step of Undo" {
  (example, everyone) = each(
    (Example.exercise, "Everyone 440 "),
    (Example.hiring, "Everyone 600 "),
    (Example.sleep, "Everyone 480 "),
  )
  tab = open_laptop()
  tab.click("Examples")
  tab.double_click(example.title)
  expect trend_rows(tab)[0].starts_with(everyone) and saved_study(tab) == example.study()
  if example == :exercise {
    expect text_of(tab, "#headline") == "Every group runs against the overall trend"
  }

  tab.click("Undo")
  expect saved_study(tab) == Example.grades.study() and tab.is_disabled("Undo")

  tab.click("Fine")
  point_at_cell(tab, 0, 0)
  tab.double_click(board)
  expect trend_rows(tab)[0].starts_with("Everyone 452 ")
}

test "a separate click straight after choosing an example paints, even in the same place" {
  tab = open_laptop()
  open_example(tab, Example.exercise.title)
  tab.pointer_down()
  tab.pointer_up()
  expect trend_rows(tab)[0].starts_with("Everyone 445 ")
}

// Each button that opens a menu or a dialog, with the controls that close it.
const openers: List<(Text, Text)> = [
  ("Examples", "[role=menuitem]"),
  ("Earlier studies", "[role=menuitem]"),
  ("Names and scales", "dialog footer button"),
  ("Your words", "dialog footer button"),
  ("How it works", "dialog footer button"),
]

// Whatever paints when it's clicked.
const painters: List<Text> = [board, "Fill every cell", css(".culprits footer button")]

type Hand = mouse | finger

// The point is in the window's pixels, and on the control.
fn press(tab: BrowserTab, hand: Hand, control: Str, x: F64, y: F64, is_double: Bool) {
  box = tab.bounding_box(control)
  if hand == :mouse {
    tab.point_at(control, x - box.x, y - box.y)
    return if is_double { tab.double_click(control) } else { tab.click(control) }
  }

  tap(tab, control, x, y)
  wait(200ms)
  if is_double { tap(tab, css("html"), x, y) }
}

fn tap(tab: BrowserTab, target: Str, x: F64, y: F64) {
  box = tab.bounding_box(target)
  tab.finger_down(target, x - box.x, y - box.y)
  tab.finger_up()
}

// A sliver is too thin to aim at.
fn middle_of_overlap(a: BoundingBox, b: BoundingBox) -> (F64, F64)? {
  (left, right) = (max(a.x, b.x), min(a.x + a.width, b.x + b.width))
  (top, bottom) = (max(a.y, b.y), min(a.y + a.height, b.y + b.height))
  if right - left < 4.0 or bottom - top < 4.0 { return none }
  ((left + right) / 2.0, (top + bottom) / 2.0)
}

fn start_again(tab: BrowserTab, opener: Str) {
  wait(1s)
  tab.store(:local, "study", json.encode(Example.hiring.study()))
  tab.click(css("[data-lens=selection]"))
  tab.click(opener)
}

// The first of the controls that lies over the painter, and a point that's on both.
fn control_over(tab: BrowserTab, controls: Str, painter: Str) -> (Text, (F64, F64))? {
  for i, box in tab.bounding_boxes(css(controls)) {
    point = middle_of_overlap(box, tab.bounding_box(painter)) else continue
    return (css("{controls}:nth-child({i + 1})"), point)
  }

  none
}

test "in any menu or dialog, over anything that paints, a double click does just what one does" {
  set_time_limit(3m)
  (width, tool, hand) = each(
    (1366, "Easy course", Hand.mouse),
    (1100, "Erase people", Hand.mouse),
    (560, "Half", Hand.mouse),
    (560, "Half", Hand.finger),
  )
  tab = open_tab("/")
  tab.resize(width, 1000)
  earlier =
    List.filled_by(10, i => Study { ..Example.hiring.study(), words: Words { headline: "{i}" } })
  tab.store(:local, "earlier", json.encode(earlier))
  tab.click(tool)
  var tried = Set<Text>()
  for (opener, controls) in openers {
    start_again(tab, opener)
    targets = painters.filter_map(
      painter => control_over(tab, controls, painter).map(found => (painter, found))
    )
    tab.press("escape")
    for (painter, (control, (x, y))) in targets {
      studies = [false, true].map(is_double => {
        start_again(tab, opener)
        press(tab, hand, control, x, y, is_double)
        expect tab.count(css("[role=menu], dialog")) == 0
        saved_study(tab)
      })

      expect studies[0] == studies[1]
      tried.add(painter)
    }
  }

  // This fails if the layout has changed so that the test no longer tries much.
  expect tried.has(board) and (tool != "Half" or tried.has("Fill every cell"))
}

test "after a tap on an example, a tap that's later or elsewhere paints, and so does a double tap" {
  (pause, shift) = each((600ms, 0.0), (0ms, 46.0))
  tab = open_laptop()
  tab.click("Examples")
  entry = tab.bounding_box(Example.exercise.title)
  (x, y) = (entry.x + 50.0, entry.y + 20.0)
  tap(tab, Example.exercise.title, x, y)
  wait(pause)
  for _ in 0..2 { tap(tab, css("html"), x + shift, y) }

  expect trend_rows(tab)[0].starts_with("Everyone 450 ")
}

test "the keyboard still presses buttons after a double click on an example" {
  tab = open_laptop()
  tab.click("Examples")
  tab.double_click(Example.exercise.title)
  tab.press_in("Undo", "enter")
  expect saved_study(tab) == Example.grades.study()
}

test "a double click on a message's button closes it, and doesn't paint on the grid beneath" {
  tab = open_tab("/")
  tab.resize(390, 700)
  open_text(tab, "?")
  button = css(".toast button")
  expect tab.is_visible(not_a_study) and tab.bounding_box(button).overlaps(tab.bounding_box(board))
  tab.double_click(button)
  expect not tab.is_visible(not_a_study)
  expect trend_rows(tab)[0].starts_with("Everyone 450 ") and tab.is_disabled("Undo")
}

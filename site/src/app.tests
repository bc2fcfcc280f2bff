import test_tabs { css, open_tab }
import ./fixtures { choose_specimen }

with test_tabs

test "the first visit shows a vertebra in a mold of four pieces" {
  tab = open_tab("/")
  expect tab.count(css(".shell-piece")) == 4 and tab.count(css(".rubber-piece")) == 4
  expect tab.count(css(".fragile-spot")) == 3
  expect tab.is_disabled("Undo") and tab.is_disabled("Redo")
}

test "another specimen outlasts a reload, and can be undone before one" {
  tab = open_tab("/")
  choose_specimen(tab, :trilobite)
  expect tab.count(css(".shell-piece")) == 3
  tab.click("Undo")
  expect tab.count(css(".shell-piece")) == 4
  tab.click("Redo")
  tab.reload()
  expect tab.count(css(".shell-piece")) == 3
}

test "Undo can't erase what another tab has done" {
  (first, second) = (open_tab("/"), open_tab("/"))
  choose_specimen(first, :trilobite)
  choose_specimen(second, :vertebra)
  expect first.count(css(".shell-piece")) == 4 and first.is_disabled("Undo")
}

test "the page fits a phone, with the drawing in view" {
  tab = open_tab("/")
  tab.resize(360, 740)
  for step in ["Outline", "Fragile", "Wax", "Pour", "Mold"] {
    tab.click(step)
    expect not tab.overflows_horizontally(css("html"))
  }

  expect tab.bounding_box(css(".drawing")).width == 360.0
}

test "a printout has the choices and the vents, and none of the controls" {
  tab = open_tab("/")
  expect tab.is_visible("Pull apart") and not tab.is_visible(css(".choices"))
  tab.set_printing(true)
  expect tab.is_visible(
    "6 mm of Shore 30A rubber in a shell of 10 mm, poured with the opening level."
  )
  expect tab.count(css(".vent-label")) == 4 and not tab.is_visible("Pull apart")
}

test "nothing that's pressed at random makes the page panic" {
  set_time_limit(120s)
  open_tab("/").run_random_steps(60)
}

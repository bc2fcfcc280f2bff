import test_tabs { css, open_tab }

with test_tabs

test "the first visit shows a vertebra in a mold of four pieces" {
  tab = open_tab("/")
  expect tab.count(css(".shell-piece")) == 4 and tab.count(css(".rubber-piece")) == 4
  expect tab.count(css(".fragile-spot")) == 3
  expect tab.is_disabled("Undo") and tab.is_disabled("Redo")
}

test "another specimen outlasts a reload, and can be undone before one" {
  tab = open_tab("/")
  tab.click("Specimens")
  tab.click("Trilobite")
  expect tab.count(css(".shell-piece")) == 3
  tab.click("Undo")
  expect tab.count(css(".shell-piece")) == 4
  tab.click("Redo")
  tab.reload()
  expect tab.count(css(".shell-piece")) == 3
}

test "Undo can't erase what another tab has done" {
  (first, second) = (open_tab("/"), open_tab("/"))
  first.click("Specimens")
  first.click("Trilobite")
  second.click("Specimens")
  second.click("Dinosaur vertebra")
  expect first.count(css(".shell-piece")) == 4 and first.is_disabled("Undo")
}

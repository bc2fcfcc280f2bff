// The report's verdict. Its other parts are in report_*.tests, supplies.tests and cradle.tests.
import test_tabs { css }
import ./fixtures { open_with, verdict }
import ./samples {
  caught_pocket, design_of, halved_pocket, locked_brick, pierced_trilobite, sealed_slot,
}
import ./shapes { pocketed }

with test_tabs

test "a mold that can't be built has no order, no quantities and no pulling apart" {
  tab = open_with(sealed_slot())
  expect verdict(tab) == "The opening is sealed over"
  expect tab.count(css(".order li")) == 0 and tab.count(css(".quantities td")) == 0
  expect tab.is_disabled("Pull apart")
}

test "a line that cuts through the fossil is named, and there's no order" {
  tab = open_with(pierced_trilobite())
  expect verdict(tab) == "Dividing line between B and C cuts through the fossil"
  expect tab.count(css(".order li")) == 0 and tab.is_disabled("Pull apart")
}

test "the verdict is green just when there's an order and nothing is flagged" {
  set_time_limit(120s)
  designs = [
    halved_pocket(),
    caught_pocket(),
    halved_pocket(fragile: [69]),
    locked_brick(),
    design_of(pocketed(), [25, 62, 128, 15]),
  ]

  tones = designs.map(design => open_with(design).attribute(css(".verdict"), "class") else "")
  expect tones == ["success", "warning", "warning", "danger", "danger"].map(it => "verdict is-{it}")
}

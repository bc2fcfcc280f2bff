// The cradle, from choosing it to the order that it gives.
import test_tabs { BrowserTab, css, open_tab, role }
import ./design { Design }
import ./fixtures {
  choose_specimen, drag, on_block, open_file, open_with, pulls_in, saved_design, verdict,
}
import ./samples { any_design, halved_brick, keyed, locked_brick, packed_block }
import ./specimens { Specimen }
import ./starts
import ./suggest

with test_tabs

const vertebra_order: List<Text> = [
  "A toward 30°", "B toward 116°", "C toward 242°", "D toward 338°",
]

fn open_cradled(specimen: Specimen, letter: Str) -> BrowserTab {
  tab = open_with(starts.from_specimen(specimen))
  tab.type("Cradle", letter)
  tab
}

fn choices(tab: BrowserTab) -> List<Text> { tab.texts(css("select.cradles option")) }

// The option that the choice shows.
fn chosen(tab: BrowserTab) -> Text { choices(tab)[(tab.value("Cradle").to_int() else -1) + 1] }

fn resting(tab: BrowserTab) -> List<Text> { tab.texts(css(".cradle")) }

fn letters(tab: BrowserTab) -> Text { tab.texts(css(".order .letter")).join("") }

test "the vertebra starts with None, and its last shell as the cradle changes no step" {
  tab = open_tab("/")
  expect chosen(tab) == "None" and choices(tab) == ["None", "A", "B", "C", "D"]
  expect pulls_in(tab) == vertebra_order and resting(tab).is_empty()
  steps = tab.texts(css(".order li"))
  tab.type("Cradle", "D")
  expect tab.texts(css(".cradle, .order li")) == ["Rest the fossil in shell D."] + steps
  tab.type("Cradle", "None")
  expect resting(tab).is_empty() and saved_design(tab).cradle is none
  tab.click("Undo")
  expect chosen(tab) == "D"
}

test "with cradle B, the vertebra's shells come off as A, C, D, B, and the rest is as it was" {
  tab = open_tab("/")
  rest = css(".verdict, .before-building, .flagged li, .vents li, .quantities")
  before = tab.texts(rest)
  tab.type("Cradle", "B")
  expect tab.texts(css(".cradle, .order li")) == [
    "Rest the fossil in shell B.",
    "Slide shell A toward 30°, clear from 29° to 39°",
    "Slide shell C toward 242°, clear from 218° to 264°",
    "Slide shell D toward 338°, clear from 321° to 340°",
    "Slide shell B toward 116°, clear from 89° to 143°",
    "Peel the rubber in the order A, B, C, D, each the way its shell went",
  ]
  for index, letter in ["A", "C", "D", "B"] {
    tab.type("How far apart", "{10 + 12 * index}")
    expect tab.is_visible("Shell {letter} slides clear")
  }

  expect tab.texts(rest) == before and tab.texts(css(".flagged .tag"))[0] == "A1"
  expect tab.texts(css(".flagged span"))[0] == "At a fragile spot, 0.9 mm deep"
  expect tab.count(css(".vents li")) == 4 and tab.is_visible("450 mL")
  tab.click("Undo")
  expect chosen(tab) == "None" and pulls_in(tab) == vertebra_order and resting(tab).is_empty()
  expect tab.is_disabled("Undo")
}

test "the order says which shell to rest the fossil in, above its steps and on paper too" {
  tab = open_with(keyed(cradle: 1))
  expect tab.texts(css(".cradle, .order li"))[0] == "Rest the fossil in shell B."
  expect tab.texts(css(".order .letter")) == ["A", "C", "D", "E", "B"]
  tab.set_printing(true)
  expect tab.is_visible("Rest the fossil in shell B.")
}

test "a shell that the cradle holds in is named, and the cradle isn't" {
  tab = open_with(keyed(cradle: 0))
  expect verdict(tab) == "Shell B won’t come off" and tab.count(css(".order, .cradle")) == 0
  expect tab.is_visible("The cradle is in the way. Choose another, or move a dividing line.")
  expect tab.texts(css(".stuck-shells span")) == ["Held in by the cradle"]
  expect tab.texts(css(".piece-label.stuck")) == ["B"]
}

test "the cradle isn't blamed for a shell that's hooked on the rubber" {
  tab = open_with(Design { ..locked_brick(), cradle: 0 })
  expect verdict(tab) == "Shell B won’t come off"
  expect tab.has_text(css(".verdict"), "Move a dividing line, add a piece")
  expect tab.texts(css(".stuck-shells span")) == ["Hooked on the rubber in every direction tried"]
}

fn expect_trilobite_in_a(tab: BrowserTab) {
  expect verdict(tab) == "This mold comes off" and chosen(tab) == "A"
  expect pulls_in(tab) == ["B toward 180°", "C toward 278°", "A toward 82°"]
}

test "the trilobite's cradle outlasts a reload and a download, and has to be one of its shells" {
  tab = open_cradled(:trilobite, "A")
  expect_trilobite_in_a(tab)
  tab.reload()
  expect_trilobite_in_a(tab)
  tab.click("Download the design")
  [file] = tab.downloads() else panic("there should be one")
  tab.type("Cradle", "C")
  open_file(tab, file.body)
  expect_trilobite_in_a(tab)
  open_file(tab, file.body.replace(`"cradle":0`, `"cradle":3`))
  expect tab.is_visible("That file isn’t a design from this planner.")
  expect_trilobite_in_a(tab)
  open_file(tab, file.body.replace(`,"cradle":0`, ""))
  expect chosen(tab) == "None" and saved_design(tab) == starts.from_specimen(:trilobite)
}

test "the ammonite keeps its cradle as a line moves, and another specimen has None" {
  tab = open_cradled(:ammonite, "B")
  expect pulls_in(tab) == ["A toward 78°", "C toward 290°", "B toward 168°"]
  lines = saved_design(tab).division.lines()
  tab.press_in("Dividing line between A and B", "right")
  expect saved_design(tab).division.lines()[1] == lines[1] + 1
  expect chosen(tab) == "B" and letters(tab) == "ACB"
  choose_specimen(tab, :tooth)
  expect chosen(tab) == "None" and resting(tab).is_empty()
}

test "a packing that's found keeps the cradle, and the wax still comes out last" {
  tab = open_cradled(:vertebra, "B")
  tab.click("Wax")
  tab.click("Find where to pack")
  tab.click("Mold")
  expect verdict(tab) == "This mold comes off" and saved_design(tab).wax.size == 1
  expect chosen(tab) == "B" and letters(tab) == "ACDB"
  [_, _, _, _, rubber, wax] = tab.texts(css(".order li")) else panic("there should be six steps")
  expect rubber.starts_with("Peel the rubber") and wax == "Pick out the wax"
}

test "a layout that moves the lines gives None, and one Undo brings back both" {
  tab = open_cradled(:vertebra, "B")
  before = saved_design(tab)
  tab.click("4 pieces")
  expect saved_design(tab) == before
  tab.click("Find a layout that works")
  expect saved_design(tab).division != before.division and chosen(tab) == "None"
  tab.click("Undo")
  expect saved_design(tab) == before and chosen(tab) == "B"
}

test "two pieces give None and two letters, and no cradle frees the vertebra from them" {
  tab = open_cradled(:vertebra, "B")
  tab.click("2 pieces")
  expect chosen(tab) == "None" and choices(tab) == ["None", "A", "B"]
  tab.type("Cradle", "A")
  expect verdict(tab) == "Shells A and B won’t come off" and tab.count(css(".order, .cradle")) == 0
}

test "Undo brings back a cradle whose letter had gone from the choice" {
  tab = open_cradled(:vertebra, "D")
  tab.click("2 pieces")
  tab.click("Undo")
  expect chosen(tab) == "D"
}

test "a layout that's found on her own lines keeps the cradle" {
  design = Design { ..halved_brick(), cradle: 0 }
  tab = open_with(design)
  tab.click("Find a layout that works")
  expect tab.is_visible("Found a layout of 2 pieces.")
  expect saved_design(tab) == design and tab.is_disabled("Undo")
}

// The search's own best lines, with the first shell as the cradle.
fn found_and_cradled(seed: u32) -> Design {
  design = any_design(seed)
  Design { ..design.laid_out(suggest.working_layout(design) else panic("there's one")), cradle: 0 }
}

test "her own lines aren't offered as a layout that works while the cradle holds a shell in" {
  set_time_limit(120s)
  tab = open_with(found_and_cradled(135))
  expect verdict(tab) == "Shell B won’t come off"
  tab.click("Find a layout that works")
  expect tab.is_visible("Found a layout of 4 pieces.") and chosen(tab) == "None"
  expect verdict(tab) == "This mold comes off"
}

test "if no other lines are found, nothing changes, and she's told to try another cradle" {
  set_time_limit(120s)
  tab = open_with(found_and_cradled(150))
  tab.click("Find a layout that works")
  expect tab.is_visible(
    "No other layout was found, and the cradle is in the way. Try another cradle."
  )
  expect chosen(tab) == "A" and tab.is_disabled("Undo")
  tab.type("Cradle", "None")
  expect verdict(tab) == "This mold comes off"
}

test "wax is found that frees a shell from the cradle" {
  tab = open_with(keyed(cradle: 0))
  tab.click(role(:tab, "Wax"))
  tab.click("Find where to pack")
  expect verdict(tab) == "This mold comes off" and letters(tab).ends_with("A")
}

// Checks that the step changes the design, but not its cradle.
fn expect_kept(tab: BrowserTab, step: fn()) {
  before = saved_design(tab)
  step()
  expect saved_design(tab) != before and saved_design(tab).cradle == 1
}

test "the cradle keeps its letter through every other change, and a new outline has None" {
  set_time_limit(120s)
  tab = open_with(Design { ..packed_block(), cradle: 1 })
  expect_kept(tab, () => drag(tab, [on_block(50, 60), on_block(30, 60)]))
  for handle in ["Pouring opening", "Left lip of the opening"] {
    expect_kept(tab, () => tab.press_in(handle, "left"))
  }

  for (step, control, value) in [
    ("Mold", "Stiffness", "Firm, Shore 40A"),
    ("Mold", "Rubber thickness", "8"),
    ("Mold", "Shell thickness", "12"),
    ("Pour", "Tilt", "10"),
    ("Outline", "Size of the section, in mm", "120"),
  ] {
    tab.click(role(:tab, step))
    expect_kept(tab, () => {
      tab.type(control, value)
      tab.click(role(:tab, step))
    })
  }

  expect_kept(tab, () => tab.press_in("Keyboard grip", "+"))
  tab.click(role(:tab, "Fragile"))
  expect_kept(tab, () => tab.press_in("Keyboard brush", "space"))
  tab.click(role(:tab, "Wax"))
  expect_kept(tab, () => tab.click("Clear all wax"))
  tab.click("Draw your own")
  for key in "space shift+right shift+right space shift+down shift+down space".words() {
    tab.press_in("Keyboard pen", key)
  }

  tab.click("Close the outline")
  expect saved_design(tab).name == "My fossil" and saved_design(tab).cradle is none
}

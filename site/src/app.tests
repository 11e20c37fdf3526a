import test_tabs { css, role, wait }
import ./playing { build, can_see_her, color, is_wood, open_game, positions }

with test_tabs

test "the curtain hides her, and a peek shows her again without losing the answer" {
  tab = open_game()
  expect tab.texts(css(".count strong")) == ["3"] and can_see_her(tab)
  build(tab, ["Spine: Back"])
  expect not can_see_her(tab)

  tab.click("Peek (1 free)")
  wait(1s)
  expect can_see_her(tab) and not tab.is_visible("Spine: Back")
  tab.click("Back to the mannequin")
  expect positions(tab) == "Back, -, -, -, -, -, -"
  expect tab.is_visible("Peek (costs a star)")
}

test "a button bends the mannequin's own right leg" {
  tab = open_game()

  // Held out, the middle of that shin is 66 cm to its right, which is drawn at (58, 80).
  expect not is_wood(color(tab, 58.0, 80.0))
  build(tab, ["Right hip: Out"])
  expect is_wood(color(tab, 58.0, 80.0))
  expect tab.has_text(role(:status), "You've bent 1 joint. She bent 3.")
}

test "Undo takes back a bend or a reset, and skips a press that changed nothing" {
  tab = open_game()
  build(tab, ["Spine: Left", "Left knee: Folded", "Left knee: Folded"])
  tab.click("Reset")
  expect positions(tab) == "-, -, -, -, -, -, -"
  tab.click("Undo")
  expect positions(tab) == "Left, -, -, -, -, Folded, -"
  tab.click("Undo")
  expect positions(tab) == "Left, -, -, -, -, -, -"
  tab.click("Undo")
  expect tab.is_disabled("Undo") and tab.is_disabled("Reset")
}

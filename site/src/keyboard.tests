import test_tabs { BrowserTab, css, role, wait }
import ./playing { build, color, heading, is_wood, known_pose, open_game, positions, submit }

with test_tabs

test "a whole round can be played from the keyboard" {
  tab = open_game()
  for key in ["1", "enter", "1", "1", "2", "5", "5", "7", "ctrl+z"] { tab.press(key) }
  expect positions(tab) == "Back, To head, -, -, Out, -, -"
  tab.press_in("Close the lid", "enter")

  // These come too late to change the answer.
  for key in ["1", "ctrl+z", "p"] { tab.press(key) }
  tab.press_in("Skip to the verdict", "enter")
  expect heading(tab) == "She fits!"
}

test "the keys 1 to 7 bend the joints in the order of their buttons" {
  tab = open_game()
  tab.press("p")
  first_bends = ["Forward", "To head", "To head", "Forward", "Forward", "Half bent", "Half bent"]
  for key in 1..=7 {
    tab.press("{key}")
    expect positions(tab) == first_bends[..key].join(", ") + ", -".repeat(7 - key)
  }
}

test "holding P down only peeks once" {
  tab = open_game()
  tab.press("p")
  tab.key_down("p")
  for _ in 0..5 { tab.key_repeat("p") }
  tab.key_up("p")
  tab.press("p")
  expect tab.is_visible("Peek (costs a star)")
}

test "the keyboard can turn the mannequin while it's being bent" {
  tab = open_game()
  build(tab, [])

  // This is its right hand.
  expect is_wood(color(tab, 57.5, 106.0))
  tab.press("d")
  wait(600ms)
  expect not is_wood(color(tab, 57.5, 106.0))
  tab.press("a")
  wait(600ms)
  expect is_wood(color(tab, 57.5, 106.0))
}

// Where the mannequin's arms and body cross a line on the canvas, once it has come to rest.
fn silhouette(tab: BrowserTab) -> List<Bool> {
  wait(1s)
  List.filled_by(20, step => is_wood(color(tab, 48.0 + 5.0 * F64(step), 120.0)))
}

test "in each phase that waits for the player, the keys turn the mannequin as a drag does" {
  set_time_limit(180s)
  (key, pixels) = each(("a", -40.0), ("d", 40.0))
  round = ["Drop the curtain", "Left knee: Folded", "Close the lid", "Skip to the verdict"]
  steps = round[..each(0, 1, 4)]

  tab = open_game()
  for step in steps { tab.click(step) }
  tab.point_at(css("canvas"), 800.0, 100.0)
  tab.pointer_down()
  tab.point_at(css("canvas"), 800.0 + pixels, 100.0)
  dragged = silhouette(tab)
  tab.pointer_up()

  tab.visit(known_pose)
  for step in steps { tab.click(step) }
  tab.press(key)
  expect silhouette(tab) == dragged
}

test "after the verdict, the figures can be turned right round" {
  tab = open_game()
  submit(tab, ["Spine: Back", "Left elbow: To head", "Right hip: Out", "Left knee: Half bent"])

  // At 30 degrees, the right shin is drawn at (39, 85). Half a turn takes it to (153, 100).
  expect is_wood(color(tab, 39.0, 85.0))
  for _ in 0..9 { tab.press("d") }
  wait(600ms)
  expect is_wood(color(tab, 153.0, 100.0)) and not is_wood(color(tab, 39.0, 85.0))
}

test "keys don't reach the game while the instructions are open" {
  tab = open_game()
  tab.click("How to play")
  expect tab.has_text(role(:dialog), "Bend the left elbow")
  for button in ["Hold still", "Rehearse this pose", "Hint", "Swap sides", "Play for stars"] {
    expect tab.has_text(role(:dialog), button)
  }

  tab.press("p")
  tab.click("On with the show")
  expect heading(tab) == "Study her pose"
}

test "a whole rehearsal can be played from the keyboard" {
  tab = open_game()
  for key in ["shift+tab", "enter", "1", "1", "3", "4", "4"] { tab.press(key) }
  tab.press_in("Right knee: Folded", "tab")
  tab.press("enter")
  expect tab.is_visible("It's a mirror image. Try swapping sides.")
  for key in ["tab", "space"] { tab.press(key) }
  expect tab.is_visible("Every joint matches")
  for key in ["tab", "tab", "tab", "enter", "tab", "enter"] { tab.press(key) }
  expect heading(tab) == "She fits!"
  for key in ["tab", "enter"] { tab.press(key) }
  expect heading(tab) == "Study her pose"
}

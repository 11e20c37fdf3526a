import test_tabs { BrowserTab, css, role, wait }
import ./playing { build, can_see_her, color, heading, is_wood, open_game, positions, right_answer }
import ./rules/pose { Joint }

with test_tabs

test "the curtain hides her, and a peek shows her again without losing the answer" {
  tab = open_game()
  expect tab.texts(css(".count strong")) == ["3"] and can_see_her(tab)
  build(tab, ["Spine: Back"])
  expect not can_see_her(tab)

  tab.click("Peek (1 free)")
  wait(1s)
  expect can_see_her(tab) and not tab.is_visible("Spine: Back")
  tab.click("Back to the mannequin")
  expect positions(tab) == "Back, -, -, -, -, -, -"
  expect tab.is_visible("Peek (costs a star)")
}

test "a button bends the mannequin's own right leg" {
  tab = open_game()

  // Held out, the middle of that shin is 66 cm to its right, which is drawn at (58, 80).
  expect not is_wood(color(tab, 58.0, 80.0))
  build(tab, ["Right hip: Out"])
  expect is_wood(color(tab, 58.0, 80.0))
  expect tab.has_text(role(:status), "You've bent 1 joint. She bent 3.")
}

// An R has ink in its upper right, where an L has none.
fn ink_in_upper_right(tab: BrowserTab, right: F64, up: F64) -> Int {
  [1.0, 1.5, 2.0].sum(
    across => [0.5, 1.0, 1.5].sum(rise => color(tab, right + across, up + rise).g)
  )
}

test "the stand marks the mannequin's own left and right" {
  tab = open_game()
  expect ink_in_upper_right(tab, 66.2, -4.7) > 2 * ink_in_upper_right(tab, 125.8, 14.5)
}

test "Undo takes back a bend or a reset, and skips a press that changed nothing" {
  tab = open_game()
  build(tab, ["Spine: Left", "Left knee: Folded", "Left knee: Folded"])
  tab.click("Reset")
  expect positions(tab) == "-, -, -, -, -, -, -"
  tab.click("Undo")
  expect positions(tab) == "Left, -, -, -, -, Folded, -"
  tab.click("Undo")
  expect positions(tab) == "Left, -, -, -, -, -, -"
  tab.click("Undo")
  expect tab.is_disabled("Undo") and tab.is_disabled("Reset")
}

test "a screen reader is told her pose, but only while the curtain is up" {
  tab = open_game()
  expect tab.name_of(css("canvas"))
    == "The contortionist in her trunk. Spine: back. Left elbow: to head. Right hip: out."
  build(tab, [])
  expect not tab.name_of(css("canvas")).contains("Spine")
}

test "with reduced motion, the verdict comes at once" {
  tab = open_game()
  tab.set_reduced_motion(true)
  build(tab, right_answer)
  tab.click("Close the lid")
  expect heading(tab) == "She fits!" and tab.is_visible("3 of 24 stars")
}

test "she rocks on the page, even if reduced motion is asked for after it has opened" {
  tab = open_game()
  tab.set_reduced_motion(each(false, true))

  // Her right shin, in its white tights, only reaches this far out as she turns to the audience.
  var sightings = 0
  for _ in 0..10 {
    wait(500ms)
    if [80.0, 83.0, 86.0].any(up => color(tab, -158.0, up).b > 160) { sightings += 1 }
  }

  expect 2 <= sightings <= 8
}

test "each position's button puts its own joint in that position" {
  set_time_limit(120s)
  tab = open_game()
  build(tab, [])
  for joint in Joint.all {
    // Straight comes last, which leaves the mannequin ready for the next joint.
    for bend in joint.bends().reversed() {
      tab.click("{joint.label}: {bend.label}")
      expected = Joint.all.map(it => if it == joint { bend.label } else { "Straight" })
      expect tab.texts(css(".joint [aria-pressed=true]")).join(", ") == expected.join(", ")
    }
  }
}

test "random play doesn't break the page" {
  set_time_limit(180s)
  tab = open_game()
  tab.set_frame_rate(1)
  tab.run_random_steps(40)
}

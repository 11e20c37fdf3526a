// How the stage and the panel share the window.
import test_tabs { BoundingBox, BrowserTab, css, wait }
import ./playing { Device, WindowSize, heading, is_in_window, known_pose, open_game, right_answer }
import ./rules/pose { Joint }

with test_tabs

// Phones that are held both ways, and a laptop with a short window and a full one.
const windows = [
  (320, 568), (390, 800), (480, 320), (568, 320), (844, 390), (1100, 500), (1280, 800),
]

test "the whole stage is in the window at every step of a round" {
  set_time_limit(180s)
  size = each(windows)
  tab = open_game(known_pose, Device { size, frame_rate: 1 })
  steps = [
    "Drop the curtain", "Right knee: Folded", "Peek (1 free)", "Back to the mannequin",
    "Close the lid", "Skip to the verdict", "Kyoto, 0 of 3 stars", "Drop the curtain",
  ]
  for step in steps {
    box = tab.bounding_box(css("canvas"))
    expect is_in_window(box, size) and min(box.width, box.height) >= 140.0
    expect not tab.overflows_horizontally(css(".panel"))
    tab.click(step)
  }
}

test "going back up to the spine's buttons brings them out from under the stage" {
  tab = open_game(known_pose, Device { size: (320, 480), frame_rate: 1 })
  tab.click("Drop the curtain")
  tab.focus("Peek (1 free)")
  tab.press_in("Left elbow: Straight", "shift+tab")
  expect not tab.bounding_box("Spine: Right").overlaps(tab.bounding_box(css("canvas")))
}

test "a joint's button can be seen whenever it has the focus" {
  set_time_limit(180s)
  size = each(windows)
  tab = open_game(known_pose, Device { size, frame_rate: 1 })
  tab.click("Drop the curtain")
  for joint in Joint.all + Joint.all.reversed() {
    tab.press_in("{joint.label}: Straight", "tab")
    box = tab.bounding_box(css(":focus"))
    middle = BoundingBox { ..box, y: box.y + box.height / 4.0, height: box.height / 2.0 }
    expect is_in_window(middle, size) and not middle.overlaps(tab.bounding_box(css("canvas")))
  }
}

// Walks the focus through this many buttons and back, from the first of the spine's.
fn expect_lid_in_view_and_clear_of_focus(tab: BrowserTab, size: WindowSize, buttons: Int) {
  expect is_in_window(tab.bounding_box("Close the lid"), size)
  tab.focus("Spine: Straight")
  for key in ["tab", "shift+tab"] {
    for _ in 1..buttons {
      tab.press(key)
      focused = tab.bounding_box(css(":focus"))
      covers = tab.bounding_boxes(css("canvas, footer > :not(:focus-within)"))
      expect is_in_window(focused, size) and not covers.any(box => box.overlaps(focused))
      expect is_in_window(tab.bounding_box("Close the lid"), size)
    }
  }
}

test "while building, Close the lid stays in view and never covers the focus" {
  set_time_limit(5m)
  size = each(windows)
  tab = open_game(known_pose, Device { size, frame_rate: 1 })
  for key in ["p", "1"] { tab.press(key) }
  expect_lid_in_view_and_clear_of_focus(tab, size, buttons: 27 + 3)
}

test "while rehearsing, Close the lid stays in view and never covers the focus" {
  set_time_limit(5m)
  size = each(windows)
  tab = open_game(known_pose, Device { size, frame_rate: 1 })
  tab.click("Rehearse this pose")
  expect is_in_window(tab.bounding_box("Close the lid"), size)
  expect is_in_window(tab.bounding_box(css("canvas")), size)

  // This is one of the longest hints, and it mustn't move its button.
  for bend in ["Spine: Back", "Left elbow: Forward", "Hint"] { tab.click(bend) }
  before = tab.bounding_box("Hint")
  tab.pointer_down()
  tab.pointer_up()
  expect tab.has_text(css(".hint"), "Hers: to head.")
  expect tab.bounding_box("Hint") == before and is_in_window(tab.bounding_box(css(".hint")), size)
  expect not tab.overflows_horizontally(css("html, .tools"))
  expect_lid_in_view_and_clear_of_focus(tab, size, buttons: 27 + 4)
}

// The verdict is the only change to the page that doesn't wait for the player.
test "the verdict puts no button where the player may be about to press another" {
  set_time_limit(5m)
  tab = open_game(known_pose, Device { size: each(windows), frame_rate: 1 })
  answer = each(right_answer, ["Spine: Left"])
  for step in ["Drop the curtain"] + answer + ["Close the lid"] { tab.click(step) }
  before = tab.bounding_boxes(css(".panel button"))

  // A frame moves the reveal on by a quarter of a second at most.
  wait(21s)
  expect heading(tab) != "Will she fit?"
  for box in tab.bounding_boxes(css(".panel button")) {
    expect not before.any(it => it.overlaps(box))
  }
}

// What fits the window, and what stays in view as the page scrolls.
import test_tabs { BoundingBox, BrowserTab, TestColor, css, wait }
import ./playing {
  Device, WindowSize, build, calm_device, heading, is_in_window, known_pose, open_game,
  right_answer, take_steps,
}
import ./rules/pose { Joint }

with test_tabs

// Phones that are held both ways, and a laptop with a short window and a full one.
const windows = [
  (320, 568), (390, 800), (480, 320), (568, 320), (844, 390), (1100, 500), (1280, 800),
]

test "the whole stage is in the window at every step of a round" {
  set_time_limit(180s)
  size = each(windows)
  tab = open_game(known_pose, Device { size, frame_rate: 1 })
  steps = [
    "Drop the curtain", "Right knee: Folded", "Peek (1 free)", "Back to the mannequin",
    "Close the lid", "Skip to the verdict", "Kyoto, 0 of 3 stars", "Drop the curtain",
  ]
  for step in steps {
    box = tab.bounding_box(css("canvas"))
    expect is_in_window(box, size) and min(box.width, box.height) >= 140.0
    expect not tab.overflows_horizontally(css(".panel"))
    tab.click(step)
  }
}

// Her costume is teal, and darker than the dots on the mannequin's joints.
fn is_satin(it: TestColor) -> Bool { it.g > 120 and it.g > 3 * it.r }

// This looks over the middle of the canvas without asking the camera where anything is.
fn shows_her(tab: BrowserTab) -> Bool {
  box = tab.bounding_box(css("canvas"))
  shares = List.filled_by(11, step => 0.3 + 0.04 * F64(step))
  shares.any(
    x => shares.any(y => is_satin(tab.color_at(css("canvas"), x * box.width, y * box.height)))
  )
}

test "a phone shows her while she demonstrates, whichever way it's held" {
  set_time_limit(120s)
  size = each((320, 568), (390, 844), (568, 320), (844, 390))
  tab = open_game()
  tab.resize(size.0, size.1)
  wait(500ms)
  expect shows_her(tab)

  build(tab, ["Right knee: Folded"])
  expect not shows_her(tab)

  // The page may have scrolled to reach those buttons, and the stage has to come along.
  tab.click("Peek (1 free)")
  wait(1s)
  expect shows_her(tab) and is_in_window(tab.bounding_box(css("canvas")), size)
}

test "a phone that's held sideways opens with the foot of the stage in view" {
  size = (844, 390)
  tab = open_game(known_pose, Device { size })
  expect is_in_window(tab.bounding_box(css("canvas")), size)
}

test "on a phone, the title and the buttons at the top fit the window and keep apart" {
  set_time_limit(120s)
  size = each((320, 568), (360, 640), (390, 800), (844, 390))
  tab = open_game("/?city=paris&pose=41", Device {
    size,
    frame_rate: 1,
    has_touch: each(false, true),
  })

  tab.click("Hold still")
  boxes = tab.bounding_boxes(css("h1, header > button"))
  expect boxes.size == 5 and not tab.overflows_horizontally(css("h1"))
  for index, box in boxes {
    expect is_in_window(box, size)
    expect not boxes[..index].any(other => other.overlaps(box))
    expect index == 0 or min(box.width, box.height) >= 32.0
  }
}

test "every position of every joint has a button, and they all fit a small phone" {
  tab = open_game()
  tab.resize(320, 640)
  build(tab, [])
  expect tab.count(css(".joint button")) == 5 + 2 * (4 + 4 + 3)
  expect not tab.overflows_horizontally(css("html"))
  expect not tab.overflows_horizontally(css(".joints"))
}

test "a rehearsal opens with the stage, the count and the lid's button in the window" {
  set_time_limit(120s)
  size = each((1280, 800), (390, 800), (844, 390))
  tab = open_game("/?city=istanbul&pose=5", Device { size })
  tab.click("Rehearse this pose")
  expect tab.is_visible("6 joints differ")
  for part in ["canvas", ".differing", ".lid"] {
    expect is_in_window(tab.bounding_box(css(part)), size)
  }
}

test "going back up to the spine's buttons brings them out from under the stage" {
  tab = open_game(known_pose, Device { size: (320, 480), frame_rate: 1 })
  tab.click("Drop the curtain")
  tab.focus("Peek (1 free)")
  tab.press_in("Left elbow: Straight", "shift+tab")
  expect not tab.bounding_box("Spine: Right").overlaps(tab.bounding_box(css("canvas")))
}

test "a joint's button can be seen whenever it has the focus" {
  set_time_limit(180s)
  size = each(windows)
  tab = open_game(known_pose, Device { size, frame_rate: 1 })
  tab.click("Drop the curtain")
  for joint in Joint.all + Joint.all.reversed() {
    tab.press_in("{joint.label}: Straight", "tab")
    box = tab.bounding_box(css(":focus"))
    middle = BoundingBox { ..box, y: box.y + box.height / 4.0, height: box.height / 2.0 }
    expect is_in_window(middle, size) and not middle.overlaps(tab.bounding_box(css("canvas")))
  }
}

// Walks the focus through this many buttons and back, from the first of the spine's.
fn expect_lid_in_view_and_clear_of_focus(tab: BrowserTab, size: WindowSize, buttons: Int) {
  expect is_in_window(tab.bounding_box("Close the lid"), size)
  tab.focus("Spine: Straight")
  for key in ["tab", "shift+tab"] {
    for _ in 1..buttons {
      tab.press(key)
      focused = tab.bounding_box(css(":focus"))
      covers = tab.bounding_boxes(css("canvas, footer > :not(:focus-within)"))
      expect is_in_window(focused, size) and not covers.any(box => box.overlaps(focused))
      expect is_in_window(tab.bounding_box("Close the lid"), size)
    }
  }
}

test "while building, Close the lid stays in view and never covers the focus" {
  set_time_limit(5m)
  size = each(windows)
  tab = open_game(known_pose, Device { size, frame_rate: 1 })
  for key in ["p", "1"] { tab.press(key) }
  expect_lid_in_view_and_clear_of_focus(tab, size, buttons: 27 + 3)
}

test "while rehearsing, Close the lid stays in view and never covers the focus" {
  set_time_limit(5m)
  size = each(windows)
  tab = open_game(known_pose, Device { size, frame_rate: 1 })
  tab.click("Rehearse this pose")
  expect is_in_window(tab.bounding_box("Close the lid"), size)
  expect is_in_window(tab.bounding_box(css("canvas")), size)

  // This is one of the longest hints, and it mustn't move its button.
  for bend in ["Spine: Back", "Left elbow: Forward", "Hint"] { tab.click(bend) }
  before = tab.bounding_box("Hint")
  tab.pointer_down()
  tab.pointer_up()
  expect tab.has_text(css(".hint"), "Hers: to head.")
  expect tab.bounding_box("Hint") == before and is_in_window(tab.bounding_box(css(".hint")), size)
  expect not tab.overflows_horizontally(css("html, .tools"))
  expect_lid_in_view_and_clear_of_focus(tab, size, buttons: 27 + 4)
}

// The verdict is the only change to the page that doesn't wait for the player.
test "the verdict puts no button where the player may be about to press another" {
  set_time_limit(5m)
  tab = open_game(known_pose, Device { size: each(windows), frame_rate: 1 })
  answer = each(right_answer, ["Spine: Left"])
  for step in ["Drop the curtain"] + answer + ["Close the lid"] { tab.click(step) }
  before = tab.bounding_boxes(css(".panel button"))

  // A frame moves the reveal on by a quarter of a second at most.
  wait(21s)
  expect heading(tab) != "Will she fit?"
  for box in tab.bounding_boxes(css(".panel button")) {
    expect not before.any(it => it.overlaps(box))
  }
}

test "on a phone, the slider is in the window beside the stage, and nothing covers it" {
  set_time_limit(120s)
  size = each((320, 568), (360, 640), (390, 800), (844, 390))
  tab = open_game("/?city=paris&pose=41", Device { size, frame_rate: 1 })
  for step in ["Hold still", "Rehearse this pose"] {
    tab.click(step)
    box = tab.bounding_box(css(".angle-slider input"))
    expect is_in_window(box, size)
    expect not tab.bounding_boxes(css("canvas, footer")).any(other => other.overlaps(box))
  }
}

// Names the first thing that's out of the window, or that overlaps one before it.
fn first_hidden(tab: BrowserTab, size: WindowSize) -> Text? {
  // In a very short window, only the lid's part of a rehearsal's footer stays in view.
  footer = if size.1 <= 352 and tab.count(css(".lid")) > 0 { ".lid" } else { "footer" }
  parts = ["canvas", ".angle-slider label", ".angle-slider [role=status]", footer]
  for index, part in parts {
    earlier = parts[..index].flat_map(other => tab.bounding_boxes(css(other)))
    for box in tab.bounding_boxes(css(part)) {
      if not is_in_window(box, size) or earlier.any(other => other.overlaps(box)) { return part }
    }
  }

  none
}

test "a peek from the knees' buttons shows the stage and the slider, and so does its rehearsal" {
  set_time_limit(180s)
  size = each((320, 568), (360, 640), (390, 800), (568, 320))
  tab = open_game("/?city=new_york&pose=5", Device { ..calm_device, size })
  for step in ["Drop the curtain", "Right knee: Folded", "Peek (3 free)"] { tab.click(step) }
  expect first_hidden(tab, size) == none
  expect tab.is_visible("A bent joint is hard to see from this angle.")
  tab.click("Rehearse this pose")
  expect first_hidden(tab, size) == none
}

// Each of these goes on from the one before, and ends as studying, a peek or a rehearsal begins.
const beginnings: List<List<Text>> = [
  ["Kyoto, 0 of 3 stars"],
  ["reload"],
  ["Drop the curtain", "Spine: Left", "Peek (1 free)"],
  ["Back to the mannequin", "Close the lid", "Try a new pose"],
  ["Rehearse this pose"],
  ["Play for stars"],
  ["Drop the curtain", "Spine: Left", "Close the lid", "Rehearse this pose"],
  ["Close the lid", "Rehearse this pose"],
  ["/?city=paris&pose=4", "Rehearse this pose", "/?city=paris&pose=4"],
  ["reload"],
]

test "however the page was scrolled, each look at her begins with the stage and the slider clear" {
  set_time_limit(5m)

  // A touch screen has taller buttons, and 353 is the least height with a rehearsal's whole footer.
  (size, has_touch, distance) = each(
    ((320, 568), true, 2000.0),
    ((320, 568), true, -2000.0),
    ((320, 568), false, 2000.0),
    ((360, 640), true, 2000.0),
    ((568, 320), true, 2000.0),
    ((568, 353), true, 2000.0),
    ((667, 375), true, -2000.0),
    ((1100, 500), false, 2000.0),
  )
  tab = open_game("/?city=new_york&pose=5", Device { ..calm_device, size, has_touch })
  expect first_hidden(tab, size) == none
  for steps in beginnings {
    last = steps.size - 1
    take_steps(tab, steps[..last])
    tab.scroll_by(css(".lid, footer.choice"), 0.0, distance)
    take_steps(tab, steps[last..])
    expect (steps, first_hidden(tab, size)) == (steps, none)
  }
}

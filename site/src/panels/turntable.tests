import test_tabs { BrowserTab, css }
import ../playing { Device, WindowSize, calm_device, is_in_window, open_game, take_steps }
import ../rules/pose { Joint }
import ../rules/puzzle { Puzzle }
import ../rules/sight { is_clear }
import ../rules/tour { City }

with test_tabs

const slider = "Turn her to see every joint"
const hard_to_see = "A bent joint is hard to see from this angle."

// Names the first thing that's out of the window, or that overlaps one before it.
fn first_hidden(tab: BrowserTab, size: WindowSize) -> Text? {
  // In a very short window, only the lid's part of a rehearsal's footer stays in view.
  footer = if size.1 <= 352 and tab.count(css(".lid")) > 0 { ".lid" } else { "footer" }
  parts = ["canvas", ".turntable label", ".turntable [role=status]", footer]
  for index, part in parts {
    earlier = parts[..index].flat_map(other => tab.bounding_boxes(css(other)))
    for box in tab.bounding_boxes(css(part)) {
      if not is_in_window(box, size) or earlier.any(other => other.overlaps(box)) { return part }
    }
  }

  none
}

test "a peek from the knees' buttons shows the stage and the slider, and so does its rehearsal" {
  set_time_limit(180s)
  size = each((320, 568), (360, 640), (390, 800), (568, 320))
  tab = open_game("/?city=new_york&pose=5", Device { ..calm_device, size })
  for step in ["Drop the curtain", "Right knee: Folded", "Peek (3 free)"] { tab.click(step) }
  expect first_hidden(tab, size) == none and tab.is_visible(hard_to_see)
  tab.click("Rehearse this pose")
  expect first_hidden(tab, size) == none
}

// Each of these goes on from the one before, and ends as studying, a peek or a rehearsal begins.
const beginnings: List<List<Text>> = [
  ["Kyoto, 0 of 3 stars"],
  ["reload"],
  ["Drop the curtain", "Spine: Left", "Peek (1 free)"],
  ["Back to the mannequin", "Close the lid", "Try a new pose"],
  ["Rehearse this pose"],
  ["Play for stars"],
  ["Drop the curtain", "Spine: Left", "Close the lid", "Rehearse this pose"],
  ["Close the lid", "Rehearse this pose"],
  ["/?city=paris&pose=4", "Rehearse this pose", "/?city=paris&pose=4"],
  ["reload"],
]

test "however the page was scrolled, each look at her begins with the stage and the slider clear" {
  set_time_limit(5m)

  // A touch screen has taller buttons, and 353 is the least height with a rehearsal's whole footer.
  (size, has_touch, distance) = each(
    ((320, 568), true, 2000.0),
    ((320, 568), true, -2000.0),
    ((320, 568), false, 2000.0),
    ((360, 640), true, 2000.0),
    ((568, 320), true, 2000.0),
    ((568, 353), true, 2000.0),
    ((667, 375), true, -2000.0),
    ((1100, 500), false, 2000.0),
  )
  tab = open_game("/?city=new_york&pose=5", Device { ..calm_device, size, has_touch })
  expect first_hidden(tab, size) == none
  for steps in beginnings {
    last = steps.size - 1
    take_steps(tab, steps[..last])
    tab.scroll_by(css(".lid, footer.choice"), 0.0, distance)
    take_steps(tab, steps[last..])
    expect (steps, first_hidden(tab, size)) == (steps, none)
  }
}

test "New York's fifth pose starts at an angle that hides her spine, and the page says so" {
  tab = open_game("/?city=new_york&pose=5", calm_device)
  expect tab.is_visible(slider) and tab.texts(css(".panel [role=status]")) == [hard_to_see]
}

// The angles, from 1 to 5, at which the words show. Neither they nor anything else move the slider.
fn angles_with_words(tab: BrowserTab) -> List<Int> {
  place = tab.bounding_box(css(".turntable input"))
  var angles = List<Int>()
  for angle in 1..=5 {
    tab.press_in(slider, if angle == 1 { "home" } else { "right" })
    expect tab.bounding_box(css(".turntable input")) == place
    said = tab.texts(css(".turntable [role=status]")).join("")
    expect said == "" or said == hard_to_see
    if said != "" { angles.push(angle) }
  }

  angles
}

test "the words follow the slider while studying, peeking and rehearsing, and go with the switch" {
  set_time_limit(180s)
  size = each((320, 568), (568, 320), (1280, 800))
  tab = open_game("/?city=paris&pose=1", Device { ..calm_device, size })
  expect tab.attribute(slider, "aria-valuetext") == "Angle 2 of 5"
  expect not tab.is_visible(hard_to_see) and angles_with_words(tab) == [3, 4, 5]
  tab.click("Drop the curtain")
  expect not tab.is_visible(hard_to_see)
  for step in ["Peek (1 free)", "Rehearse this pose"] {
    tab.click(step)
    expect angles_with_words(tab) == [3, 4, 5]
  }

  tab.type(slider, "2")
  expect tab.is_visible(hard_to_see)
  tab.click("Hold still")
  expect not tab.is_visible(hard_to_see)
  for step in ["Hold still", "Spine: Left", "Close the lid"] { tab.click(step) }
  expect not tab.is_visible(hard_to_see)
}

test "the words can show at every angle of a pose, or at none" {
  set_time_limit(120s)
  expect angles_with_words(open_game("/?city=paris&pose=4", calm_device)) == [1, 2, 3, 4, 5]
  expect angles_with_words(open_game("/?city=paris&pose=41", calm_device)) == []
}

test "in each city, the words show at just the angles where a bent joint isn't clear" {
  set_time_limit(5m)
  tab = open_game("/", calm_device)
  for city in City.all {
    for seed in [0, 999999] {
      Puzzle { target, facing, .. } = Puzzle.deal(city, seed)
      expected = [1, 2, 3, 4, 5].filter(angle => {
        held = facing.turned(10.0 * F64(angle - 3))
        Joint.all.any(joint => target.is_bent(joint) and not is_clear(target, held, joint))
      })

      tab.visit("/?city={city.name}&pose={seed}")
      expect angles_with_words(tab) == expected
    }
  }
}

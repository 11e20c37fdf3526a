import test_tabs { BrowserTab, css, open_blank_tab, wait }
import ../rules/pose { Joint }
import ../rules/puzzle { Puzzle }
import ../rules/sight { is_clear }
import ../rules/tour { City }

with test_tabs

const slider = "Turn her to see every joint"
const hard_to_see = "A bent joint is hard to see from this angle."

fn open_still(address: Str, size: (Int, Int), is_touch: Bool = false) -> BrowserTab {
  tab = open_blank_tab()
  tab.set_frame_rate(1)
  if is_touch { tab.add_touch_screen() }
  tab.resize(size.0, size.1)
  tab.set_reduced_motion(true)
  tab.visit(address)
  tab
}

// Names the first thing that's out of the window, or that overlaps one before it.
fn first_hidden(tab: BrowserTab, size: (Int, Int)) -> Text? {
  // In a very short window, only the lid's part of a rehearsal's footer stays in view.
  footer = if size.1 <= 352 and tab.count(css(".lid")) > 0 { ".lid" } else { "footer" }
  parts = ["canvas", ".turntable label", ".turntable [role=status]", footer]
  for index, part in parts {
    earlier = parts[..index].flat_map(other => tab.bounding_boxes(css(other)))
    for box in tab.bounding_boxes(css(part)) {
      is_inside =
        0.0 <= box.x <= F64(size.0) - box.width and 0.0 <= box.y <= F64(size.1) - box.height
      if not is_inside or earlier.any(other => other.overlaps(box)) { return part }
    }
  }

  none
}

test "a peek from the knees' buttons shows the stage and the slider, and so does its rehearsal" {
  set_time_limit(180s)
  size = each((320, 568), (360, 640), (390, 800), (568, 320))
  tab = open_still("/?city=new_york&pose=5", size)
  for step in ["Drop the curtain", "Right knee: Folded", "Peek (3 free)"] { tab.click(step) }
  expect first_hidden(tab, size) == none and tab.is_visible(hard_to_see)
  tab.click("Rehearse this pose")
  expect first_hidden(tab, size) == none
}

// Each of these goes on from the one before, and ends as studying, a peek or a rehearsal begins.
const beginnings: List<List<Text>> = [
  ["Kyoto, 0 of 3 stars"],
  ["reload"],
  ["Drop the curtain", "Spine: Left", "Peek (1 free)"],
  ["Back to the mannequin", "Close the lid", "Try a new pose"],
  ["Rehearse this pose"],
  ["Play for stars"],
  ["Drop the curtain", "Spine: Left", "Close the lid", "Rehearse this pose"],
  ["Close the lid", "Rehearse this pose"],
  ["/?city=paris&pose=4", "Rehearse this pose", "/?city=paris&pose=4"],
  ["reload"],
]

test "however the page was scrolled, each look at her begins with the stage and the slider clear" {
  set_time_limit(5m)

  // A touch screen has taller buttons, and 353 is the least height with a rehearsal's whole footer.
  (size, is_touch, distance) = each(
    ((320, 568), true, 2000.0),
    ((320, 568), true, -2000.0),
    ((320, 568), false, 2000.0),
    ((360, 640), true, 2000.0),
    ((568, 320), true, 2000.0),
    ((568, 353), true, 2000.0),
    ((667, 375), true, -2000.0),
    ((1100, 500), false, 2000.0),
  )
  tab = open_still("/?city=new_york&pose=5", size, is_touch)
  expect first_hidden(tab, size) == none
  for steps in beginnings {
    for index, step in steps {
      if index == steps.size - 1 { tab.scroll_by(css(".lid, footer.choice"), 0.0, distance) }
      if step == "reload" {
        tab.reload()
      } else if step.starts_with("/") {
        tab.visit(step)
      } else {
        tab.click(step)
      }
    }

    expect (steps, first_hidden(tab, size)) == (steps, none)
  }
}

test "New York's fifth pose starts at an angle that hides her spine, and the page says so" {
  tab = open_still("/?city=new_york&pose=5", (1280, 800))
  expect tab.is_visible(slider) and tab.texts(css(".panel [role=status]")) == [hard_to_see]
}

// The angles, from 1 to 5, at which the words show. Neither they nor anything else move the slider.
fn angles_with_words(tab: BrowserTab) -> List<Int> {
  place = tab.bounding_box(css(".turntable input"))
  var angles = List<Int>()
  for angle in 1..=5 {
    tab.press_in(slider, if angle == 1 { "home" } else { "right" })
    expect tab.bounding_box(css(".turntable input")) == place
    said = tab.texts(css(".turntable [role=status]")).join("")
    expect said == "" or said == hard_to_see
    if said != "" { angles.push(angle) }
  }

  angles
}

test "the words follow the slider while studying, peeking and rehearsing, and go with the switch" {
  set_time_limit(180s)
  tab = open_still("/?city=paris&pose=1", each((320, 568), (568, 320), (1280, 800)))
  expect tab.attribute(slider, "aria-valuetext") == "Angle 2 of 5"
  expect not tab.is_visible(hard_to_see) and angles_with_words(tab) == [3, 4, 5]
  tab.click("Drop the curtain")
  expect not tab.is_visible(hard_to_see)
  for step in ["Peek (1 free)", "Rehearse this pose"] {
    tab.click(step)
    expect angles_with_words(tab) == [3, 4, 5]
  }

  tab.type(slider, "2")
  expect tab.is_visible(hard_to_see)
  tab.click("Hold still")
  expect not tab.is_visible(hard_to_see)
  for step in ["Hold still", "Spine: Left", "Close the lid"] { tab.click(step) }
  expect not tab.is_visible(hard_to_see)
}

test "the words can show at every angle of a pose, or at none" {
  set_time_limit(120s)
  expect angles_with_words(open_still("/?city=paris&pose=4", (1280, 800))) == [1, 2, 3, 4, 5]
  expect angles_with_words(open_still("/?city=paris&pose=41", (1280, 800))) == []
}

test "in each city, the words show at just the angles where a bent joint isn't clear" {
  set_time_limit(5m)
  tab = open_still("/", (1280, 800))
  for city in City.all {
    for seed in [0, 999999] {
      Puzzle { target, facing, .. } = Puzzle.deal(city, seed)
      expected = [1, 2, 3, 4, 5].filter(angle => {
        held = facing.turned(10.0 * F64(angle - 3))
        Joint.all.any(joint => target.is_bent(joint) and not is_clear(target, held, joint))
      })

      tab.visit("/?city={city.name}&pose={seed}")
      expect angles_with_words(tab) == expected
    }
  }
}

// What the slider does and says. Where it is in the window is tested in layout.tests.
import test_tabs { BrowserTab, css, wait }
import ../playing {
  Device, calm_device, color, copy_link, is_still, known_pose, open_game, picture, positions,
  rehearse,
}
import ../rules/pose { Joint }
import ../rules/puzzle { Puzzle }
import ../rules/sight { is_clear }
import ../rules/tour { City }

with test_tabs

const switch = "Hold still"
const slider = "Turn her to see every joint"
const hard_to_see = "A bent joint is hard to see from this angle."

test "the slider is only there while she's in view and holding still" {
  tab = open_game("/?city=paris&pose=41")
  expect not tab.is_visible(slider)
  steps = [
    (switch, true), ("Drop the curtain", false), ("Peek (1 free)", true),
    ("Rehearse this pose", true), (switch, false), (switch, true), ("Spine: Back", true),
    ("Close the lid", false),
  ]
  for (step, is_there) in steps {
    tab.click(step)
    expect tab.is_visible(slider) == is_there
  }
}

test "the slider brings out a joint that's hidden, and she stays where she's put" {
  set_time_limit(120s)
  tab = open_game(known_pose)
  tab.click(switch)
  expect tab.value(slider) == "2"

  // Her right shin, in its white tights, only reaches this far out as she turns to the audience.
  var sightings = List<Bool>()
  for key in ["home", "right", "right", "right", "right"] {
    tab.press_in(slider, key)
    wait(500ms)
    sightings.push([80.0, 83.0, 86.0].any(up => color(tab, -158.0, up).b > 160))
  }

  expect sightings == [false, false, false, true, true]
  expect tab.attribute(slider, "aria-valuetext") == "Angle 5 of 5" and is_still(tab)
  turned = picture(tab)
  for step in [switch, switch, "Drop the curtain", "Peek (1 free)"] { tab.click(step) }
  wait(2s)
  expect picture(tab) == turned and tab.value(slider) == "4"
}

test "in a rehearsal the slider turns her, and leaves the bends, Undo, the hint and the keys" {
  set_time_limit(120s)
  tab = open_game("/?city=venice&pose=13")
  tab.click(switch)
  rehearse(tab, ["Spine: Back", "Hint"])
  wait(1s)
  before = picture(tab)
  tab.point_at(css(".angle-slider input"), 3.0, 12.0)
  tab.pointer_down()
  tab.pointer_up()
  expect is_still(tab) and picture(tab) != before and tab.value(slider) == "0"
  expect tab.texts(css(".coaching p")) == ["3 joints differ", "Right elbow: forgotten."]

  tab.press_in(slider, "2")
  expect positions(tab) == "Back, To head, -, -, -, -, -"
  for _ in 0..2 { tab.press_in(slider, "ctrl+z") }
  expect positions(tab) == "-, -, -, -, -, -, -" and tab.is_disabled("Undo")
}

test "each deal starts at its own clearest angle" {
  set_time_limit(120s)
  tab = open_game("/?city=new_york&pose=1")
  tab.click(switch)
  var angles = Set<Text>()
  for _ in 0..6 {
    seed = (copy_link(tab).cut_last('=').1 else "").to_int() else panic("it should hold a seed")
    expect tab.value(slider) == "{Puzzle.deal(:new_york, seed).clearest_angle()}"
    angles.add(tab.value(slider))
    tab.type(slider, "0")
    rehearse(tab, [])

    // The toast about the link lies over this button.
    tab.press_in("Play for stars", "enter")
  }

  expect angles.size > 1
}

test "New York's fifth pose starts at an angle that hides her spine, and the page says so" {
  tab = open_game("/?city=new_york&pose=5", calm_device)
  expect tab.is_visible(slider) and tab.texts(css(".panel [role=status]")) == [hard_to_see]
}

// The angles, from 1 to 5, at which the words show. Neither they nor anything else move the slider.
fn angles_with_words(tab: BrowserTab) -> List<Int> {
  place = tab.bounding_box(css(".angle-slider input"))
  var angles = List<Int>()
  for angle in 1..=5 {
    tab.press_in(slider, if angle == 1 { "home" } else { "right" })
    expect tab.bounding_box(css(".angle-slider input")) == place
    said = tab.texts(css(".angle-slider [role=status]")).join("")
    expect said == "" or said == hard_to_see
    if said != "" { angles.push(angle) }
  }

  angles
}

test "the words follow the slider while studying, peeking and rehearsing, and go with the switch" {
  set_time_limit(180s)
  size = each((320, 568), (568, 320), (1280, 800))
  tab = open_game("/?city=paris&pose=1", Device { ..calm_device, size })
  expect tab.attribute(slider, "aria-valuetext") == "Angle 2 of 5"
  expect not tab.is_visible(hard_to_see) and angles_with_words(tab) == [3, 4, 5]
  tab.click("Drop the curtain")
  expect not tab.is_visible(hard_to_see)
  for step in ["Peek (1 free)", "Rehearse this pose"] {
    tab.click(step)
    expect angles_with_words(tab) == [3, 4, 5]
  }

  tab.type(slider, "2")
  expect tab.is_visible(hard_to_see)
  tab.click(switch)
  expect not tab.is_visible(hard_to_see)
  for step in [switch, "Spine: Left", "Close the lid"] { tab.click(step) }
  expect not tab.is_visible(hard_to_see)
}

test "the words can show at every angle of a pose, or at none" {
  set_time_limit(120s)
  expect angles_with_words(open_game("/?city=paris&pose=4", calm_device)) == [1, 2, 3, 4, 5]
  expect angles_with_words(open_game("/?city=paris&pose=41", calm_device)) == []
}

test "in each city, the words show at just the angles where a bent joint isn't clear" {
  set_time_limit(5m)
  tab = open_game("/", calm_device)
  for city in City.all {
    for seed in [0, 999999] {
      Puzzle { target, facing, .. } = Puzzle.deal(city, seed)
      expected = [1, 2, 3, 4, 5].filter(angle => {
        held = facing.turned(10.0 * F64(angle - 3))
        Joint.all.any(joint => target.is_bent(joint) and not is_clear(target, held, joint))
      })

      tab.visit("/?city={city.name}&pose={seed}")
      expect angles_with_words(tab) == expected
    }
  }
}

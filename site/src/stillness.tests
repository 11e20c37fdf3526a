import test_tabs { BrowserTab, TestColor, css, wait }
import ./motion { Motion }
import ./playing {
  Device, build, camera_of, color, color_at, copy_link, heading, hear_verdict, her_pose,
  is_in_window, known_pose, letter_at, open_game, pixel, positions, rehearse,
}
import ./rules/puzzle { Puzzle }
import ./rules/round { Round }
import ./rules/sight { as_seen }
import ./scene { Scene }

with test_tabs

const switch = "Hold still"
const slider = "Turn her to see every joint"
const link = "/?city=paris&pose=41"

fn is_pressed(tab: BrowserTab) -> Bool { tab.attribute(switch, "aria-pressed") == "true" }

// The colors along a line that slants across her and her trunk, from its floor to her chest.
fn picture(tab: BrowserTab) -> List<TestColor> {
  camera = camera_of(tab, focus: 0.0)
  List.filled_by(24, step => {
    (right, up) = (-142.0 + 3.0 * F64(step), 5.0 * F64(step))
    color_at(tab, pixel(camera, right, up))
  })
}

// After two seconds, the picture is the same at every half second of the next ten.
fn is_still(tab: BrowserTab) -> Bool {
  wait(2s)
  settled = picture(tab)
  for _ in 0..20 {
    wait(500ms)
    if picture(tab) != settled { return false }
  }

  true
}

// One change could be a cut, so this asks for a new picture three times running.
fn rocks(tab: BrowserTab) -> Bool {
  pictures = List.filled_by(4, _ => {
    wait(1s)
    picture(tab)
  })

  [1, 2, 3].all(now => pictures[now] != pictures[now - 1])
}

test "the switch starts off, stops her, and lets her go again by keyboard" {
  set_time_limit(120s)
  tab = open_game(link)
  expect not is_pressed(tab) and rocks(tab)
  tab.click(switch)
  expect is_pressed(tab) and is_still(tab)
  tab.press_in("Sound", "tab")
  tab.press("space")
  expect not is_pressed(tab) and rocks(tab)
}

test "with reduced motion the switch starts on, until the player turns it off" {
  set_time_limit(120s)
  tab = open_game(link, Device { reduces_motion: true })
  expect is_pressed(tab) and is_still(tab)
  tab.click(switch)
  tab.reload()
  expect not is_pressed(tab) and rocks(tab)
}

test "a finger's choice lasts through another city and a reload" {
  set_time_limit(120s)
  tab = open_game(link)
  tab.tap(switch)
  tab.click("Kyoto, 0 of 3 stars")
  expect is_pressed(tab) and is_still(tab)
  tab.reload()
  expect is_pressed(tab) and is_still(tab)
}

test "a choice that agreed with the device is kept when the device changes, and no choice isn't" {
  set_time_limit(120s)
  (is_reduced, presses) = (each(false, true), each(0, 2))
  tab = open_game(link)
  tab.set_reduced_motion(is_reduced)
  tab.reload()
  for _ in 0..presses { tab.click(switch) }
  tab.set_reduced_motion(not is_reduced)
  tab.reload()
  expect is_pressed(tab) == if presses == 0 { not is_reduced } else { is_reduced }
}

test "two tabs share the switch" {
  (first, second) = (open_game(link), open_game(link))
  first.click(switch)
  expect is_pressed(second)
  second.click(switch)
  expect not is_pressed(first)
}

test "the switch works when it can't be saved, and a mangled save leaves it to the device" {
  set_time_limit(120s)
  tab = open_game(link, Device { reduces_motion: true })
  tab.store(:local, "still", "perhaps")
  tab.reload()
  expect is_pressed(tab)
  tab.set_storage_full(true)
  tab.click(switch)
  expect not is_pressed(tab) and rocks(tab)
}

test "she's still during a peek, and the switch costs no bend, no Undo and no star" {
  set_time_limit(120s)
  tab = open_game(link)
  tab.click(switch)
  build(tab, ["Spine: Left"])
  tab.click("Peek (1 free)")
  expect is_still(tab)
  for _ in 0..4 { tab.click(switch) }
  tab.click("Back to the mannequin")
  expect positions(tab) == "Left, -, -, -, -, -, -" and tab.is_enabled("Undo")
  for step in ["Left elbow: Forward", switch, switch, "Right elbow: Forward"] { tab.click(step) }
  hear_verdict(tab)
  expect heading(tab) == "She fits!" and tab.is_visible("With 1 peek")
  expect tab.is_visible("3 of 24 stars")
}

test "in a rehearsal she's still, and the switch leaves the count and the hint" {
  set_time_limit(120s)
  tab = open_game("/?city=venice&pose=13")
  rehearse(tab, ["Spine: Back", "Hint"])
  expect tab.texts(css(".coaching p")) == ["3 joints differ", "Right elbow: forgotten."]
  tab.click(switch)
  expect is_still(tab)
  expect tab.texts(css(".coaching p")) == ["3 joints differ", "Right elbow: forgotten."]

  // Her tags and the hint's ring are where the middle of her turn puts them.
  var round = Round(Puzzle.deal(:venice, 13))
  expect round.rehearse()
  Scene { her, tags, .. } = Scene(round, Motion(round))
  expect tags.map(tag => letter_at(tab, tag.center)).join("") == "LRLR"
  elbow = as_seen(her.at + her.body.hinge(:right_elbow).pivot())
  expect color(tab, elbow.x - 6.5, elbow.y) == TestColor { r: 0xff, g: 0x85, b: 0x85, a: 255 }
}

test "the switch doesn't skip the reveal" {
  set_time_limit(120s)
  tab = open_game(link)
  tab.click(switch)
  build(tab, ["Spine: Right", "Left elbow: Forward", "Right elbow: Forward"])
  tab.click("Close the lid")

  // The curtain is up within a second, she's in line within two, and the verdict comes at 4.8.
  wait(1s)
  turning = picture(tab)
  wait(3400ms)
  expect picture(tab) != turning and heading(tab) == "Will she fit?"
  wait(1s)
  expect heading(tab) == "A mirror image!" and tab.texts(css(".mistakes strong")) == ["Spine"]
  expect is_still(tab)
  rehearse(tab, [])
  expect is_still(tab)
}

test "reduced motion skips the reveal, even with the switch off" {
  tab = open_game(link, Device { reduces_motion: true })
  tab.click(switch)
  build(tab, ["Spine: Right"])
  tab.click("Close the lid")
  expect heading(tab) == "The lid won't shut"
}

test "the switch isn't part of a link" {
  tab = open_game(link)
  tab.click(switch)
  expect tab.address() == link and copy_link(tab) == link
  friend = open_game(link, browser: "friend")
  expect her_pose(friend) == "Spine: left. Left elbow: forward. Right elbow: forward."
  expect her_pose(tab) == her_pose(friend) and not is_pressed(friend)
}

test "a fresh deal with the switch on is what its seed gives with it off, and stays so" {
  set_time_limit(120s)
  tab = open_game(link)
  tab.click(switch)
  tab.click("{each("Vienna", "Kyoto", "New York")}, 0 of 3 stars")
  dealt = her_pose(tab)
  expect her_pose(open_game(copy_link(tab), browser: "friend")) == dealt
  tab.click(switch)
  expect her_pose(tab) == dealt
}

test "on a phone, the title and the buttons at the top fit the window and keep apart" {
  set_time_limit(120s)
  size = each((320, 568), (360, 640), (390, 800), (844, 390))
  tab = open_game(link, Device { size, frame_rate: 1, has_touch: each(false, true) })
  tab.click(switch)
  boxes = tab.bounding_boxes(css("h1, header > button"))
  expect boxes.size == 5 and not tab.overflows_horizontally(css("h1"))
  for index, box in boxes {
    expect is_in_window(box, size)
    expect not boxes[..index].any(other => other.overlaps(box))
    expect index == 0 or min(box.width, box.height) >= 32.0
  }
}

test "the slider is only there while she's in view and holding still" {
  tab = open_game(link)
  expect not tab.is_visible(slider)
  steps = [
    (switch, true), ("Drop the curtain", false), ("Peek (1 free)", true),
    ("Rehearse this pose", true), (switch, false), (switch, true), ("Spine: Back", true),
    ("Close the lid", false),
  ]
  for (step, is_there) in steps {
    tab.click(step)
    expect tab.is_visible(slider) == is_there
  }
}

test "the slider brings out a joint that's hidden, and she stays where she's put" {
  set_time_limit(120s)
  tab = open_game(known_pose)
  tab.click(switch)
  expect tab.value(slider) == "2"

  // Her right shin, in its white tights, only reaches this far out as she turns to the audience.
  var sightings = List<Bool>()
  for key in ["home", "right", "right", "right", "right"] {
    tab.press_in(slider, key)
    wait(500ms)
    sightings.push([80.0, 83.0, 86.0].any(up => color(tab, -158.0, up).b > 160))
  }

  expect sightings == [false, false, false, true, true]
  expect tab.attribute(slider, "aria-valuetext") == "Angle 5 of 5" and is_still(tab)
  turned = picture(tab)
  for step in [switch, switch, "Drop the curtain", "Peek (1 free)"] { tab.click(step) }
  wait(2s)
  expect picture(tab) == turned and tab.value(slider) == "4"
}

test "in a rehearsal the slider turns her, and leaves the bends, Undo, the hint and the keys" {
  set_time_limit(120s)
  tab = open_game("/?city=venice&pose=13")
  tab.click(switch)
  rehearse(tab, ["Spine: Back", "Hint"])
  wait(1s)
  before = picture(tab)
  tab.point_at(css(".turntable input"), 3.0, 12.0)
  tab.pointer_down()
  tab.pointer_up()
  expect is_still(tab) and picture(tab) != before and tab.value(slider) == "0"
  expect tab.texts(css(".coaching p")) == ["3 joints differ", "Right elbow: forgotten."]

  tab.press_in(slider, "2")
  expect positions(tab) == "Back, To head, -, -, -, -, -"
  for _ in 0..2 { tab.press_in(slider, "ctrl+z") }
  expect positions(tab) == "-, -, -, -, -, -, -" and tab.is_disabled("Undo")
}

test "each deal starts at its own clearest angle" {
  set_time_limit(120s)
  tab = open_game("/?city=new_york&pose=1")
  tab.click(switch)
  var angles = Set<Text>()
  for _ in 0..6 {
    seed = (copy_link(tab).cut_last('=').1 else "").to_int() else panic("it should hold a seed")
    expect tab.value(slider) == "{Puzzle.deal(:new_york, seed).clearest_glance()}"
    angles.add(tab.value(slider))
    tab.type(slider, "0")
    rehearse(tab, [])

    // The toast about the link lies over this button.
    tab.press_in("Play for stars", "enter")
  }

  expect angles.size > 1
}

test "on a phone, the slider is in the window beside the stage, and nothing covers it" {
  set_time_limit(120s)
  size = each((320, 568), (360, 640), (390, 800), (844, 390))
  tab = open_game(link, Device { size, frame_rate: 1 })
  for step in [switch, "Rehearse this pose"] {
    tab.click(step)
    box = tab.bounding_box(css(".turntable input"))
    expect is_in_window(box, size)
    expect not tab.bounding_boxes(css("canvas, footer")).any(other => other.overlaps(box))
  }
}

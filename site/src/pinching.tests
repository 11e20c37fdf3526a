// Two fingers on the stage.
import test_tabs { BrowserTab, css, wait }
import ./motion { Motion }
import ./playing { Device, Pixel, camera_of, open_game, pixel, positions }
import ./rules/pose { Pose }
import ./rules/puzzle { Puzzle }
import ./rules/round { Round }
import ./rules/sight { as_seen, tip }
import ./scene { Scene }

with test_tabs

const link = "/?city=venice&pose=13"
const phone = Device { size: (360, 640), frame_rate: 2, has_touch: true }
const straight = "-, -, -, -, -, -, -"

// The middle of the mannequin's left thigh, its Out dot, and the bare stage beside it.
fn landmarks(tab: BrowserTab, focus: F64) -> (Pixel, Pixel, Pixel) {
  round = Round(Puzzle.deal(:venice, 13))
  mannequin = Scene(round, Motion(round)).mannequin
  camera = camera_of(tab, focus: focus)
  base = as_seen(mannequin.at).xy()
  thigh = base + as_seen(mannequin.body.hinge(:left_hip).pointer.along(0.5)).xy()
  out = base + tip(Pose.straight().bent(:left_hip, :out), round.puzzle.mannequin_facing, :left_hip)
  beside = pixel(camera, thigh.x - 60.0, thigh.y - 20.0)
  (pixel(camera, thigh.x, thigh.y), pixel(camera, out.x, out.y), beside)
}

fn put(tab: BrowserTab, finger: Int, at: Pixel) {
  tab.finger_down(css("canvas"), at.0, at.1, finger: finger)
}

fn slide(tab: BrowserTab, finger: Int, to: Pixel) {
  tab.finger_move(css("canvas"), to.0, to.1, finger: finger)
}

test "a pinch that begins on a thigh bends nothing, and one finger then does" {
  set_time_limit(120s)
  tab = open_game(link, phone)
  tab.click("Rehearse this pose")
  (thigh, out, beside) = landmarks(tab, 0.0)
  put(tab, 1, thigh)
  put(tab, 2, beside)
  slide(tab, 1, out)
  slide(tab, 2, (beside.0 - 30.0, beside.1))
  for finger in each([1, 2], [2, 1]) { tab.finger_up(finger: finger) }
  expect positions(tab) == straight and tab.is_disabled("Undo")
  expect tab.is_visible("4 joints differ")

  put(tab, 1, thigh)
  slide(tab, 1, out)
  tab.finger_up()
  expect positions(tab) == "-, -, -, Out, -, -, -"
}

// In a script, "1t" puts finger 1 on the thigh, or slides it there, and "1-" lifts it. The other
// places are the thigh's Out dot, beside it, and on the panel.
fn touch(tab: BrowserTab, focus: F64, script: Str) {
  (thigh, out, beside) = landmarks(tab, focus)
  var down = Set<Int>()
  for step in script.words() {
    finger = Int(step[0] - '0')
    if step[1] == '-' {
      tab.finger_up(finger: finger)
      _ = down.swap_remove(finger)
    } else if step[1] == 'p' {
      tab.finger_down(css(".panel"), 5.0, 20.0, finger: finger)
    } else {
      at = match step[1] {
        't' => thigh
        'o' => out
        else => beside
      }

      if down.has(finger) { slide(tab, finger, at) } else { put(tab, finger, at) }
      _ = down.add(finger)
    }
  }
}

const pinches: List<Text> = [
  // The fingers never move, so the browser doesn't take over.
  "1t 2b 1- 2-", "1t 2b 2- 1-", "1b 2t 1- 2-", "1b 2t 2- 1-",
  // The second finger comes late, or one goes on alone.
  "1t 1o 2b 1- 2-", "1t 1o 2b 2- 1-", "1t 2b 2- 1o 1-", "1b 2t 1- 2o 2-",
  // A finger comes back, or a third joins in.
  "1t 2b 1- 1t 1- 2-", "1t 2b 1- 1t 2- 1-", "1b 2o 3t 3- 2- 1-",
  // One finger misses the stage.
  "1t 2p 1o 1- 2-", "1p 2t 2o 2- 1-", "1t 1o 2p 2- 1-", "1p 2t 2- 1-",
]

test "no touch with a second finger bends a joint or drops the curtain, and the next tap does" {
  set_time_limit(5m)
  (button, focus) = each(("", -1.0), ("Drop the curtain", 1.0), ("Rehearse this pose", 0.0))
  tab = open_game(link, phone)

  // Only a wider window shows the mannequin while she's studied.
  if button == "" { tab.resize(700, 900) } else { tab.click(button) }
  wait(2s)
  before = tab.screen()
  for script in pinches {
    touch(tab, focus, script)
    expect (script, tab.screen()) == (script, before)
  }

  touch(tab, focus, "1t 1-")
  expect positions(tab) == if button == "" { straight } else { "-, -, -, Forward, -, -, -" }
}

test "a peek in the middle of a pinch doesn't make a new touch of it" {
  set_time_limit(120s)
  tab = open_game(link, phone)
  tab.click("Drop the curtain")
  wait(2s)
  (thigh, _, beside) = landmarks(tab, 1.0)
  put(tab, 1, beside)
  for key in ["p", "p"] { tab.press(key) }
  touch(tab, 1.0, "2t 2- 1-")
  expect positions(tab) == straight
}

// A test can't read the zoom. But a browser that may zoom also lets two fingers move the page, and
// one that may not leaves the page where it is.
test "the browser is given two fingers on the stage in every part of a round" {
  set_time_limit(180s)
  tab = open_game(link, phone)

  // Even the drum roll's short panel has somewhere to scroll in this window.
  tab.resize(360, 400)
  steps = [
    "Hold still", "Drop the curtain", "Peek (1 free)", "Rehearse this pose", "Spine: Left",
    "Close the lid", "Skip to the verdict",
  ]
  for step in steps {
    tab.click(step)
    tab.scroll_by(css("canvas"), 0.0, -2000.0)
    top = tab.bounding_box(css("h1")).y
    put(tab, 1, (40.0, 20.0))
    put(tab, 2, (40.0, 165.0))
    slide(tab, 2, (40.0, 50.0))
    for finger in [1, 2] { tab.finger_up(finger: finger) }
    expect (step, tab.bounding_box(css("h1")).y < top) == (step, true)
  }
}

test "one finger works again after a pinch that was interrupted" {
  set_time_limit(120s)
  tab = open_game(link, phone)
  tab.click("Rehearse this pose")
  touch(tab, 0.0, "1t 2b")
  if each(false, true) {
    tab.cancel_touch()
  } else {
    tab.press_in("How to play", "enter")
    for finger in [1, 2] { tab.finger_up(finger: finger) }
    tab.press("escape")
  }

  touch(tab, 0.0, "1t 1o 1-")
  expect positions(tab) == "-, -, -, Out, -, -, -"
}

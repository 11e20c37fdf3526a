// The mannequin is turned 55 degrees, so a centimeter to its left is drawn 0.57 right and 0.18 up,
// and a centimeter forward is drawn 0.82 right and 0.13 down. The base of its spine is at (96, 97).
import test_tabs { BrowserTab, css, wait }
import ./playing { build, camera_of, color, heading, is_wood, open_game, pixel, positions }

with test_tabs

const left_hand = (135.0, 130.5)
const left_hand_held_forward = (141.5, 135.5)
const left_knee = (101.0, 56.0)
const right_thigh = (90.0, 72.0)
const right_knee_held_out = (68.0, 84.0)
const right_knee_held_forward = (122.0, 96.0)

fn point(tab: BrowserTab, spot: (F64, F64)) {
  (x, y) = pixel(camera_of(tab), spot.0, spot.1)
  tab.point_at(css("canvas"), x, y)
}

fn tap(tab: BrowserTab, spot: (F64, F64)) {
  point(tab, spot)
  tab.pointer_down()
  tab.pointer_up()
}

fn ready_to_build() -> BrowserTab {
  tab = open_game()
  build(tab, [])
  tab
}

test "the first tap on the mannequin drops the curtain, and more click a joint round" {
  tab = open_game()
  tap(tab, left_knee)
  expect positions(tab) == "-, -, -, -, -, -, -"
  for expected in ["Half bent", "Folded", "-"] {
    tap(tab, left_knee)
    expect positions(tab) == "-, -, -, -, -, {expected}, -"
  }
}

test "trying to turn her doesn't drop the curtain" {
  tab = open_game()
  point(tab, (-96.0, 80.0))
  tab.pointer_down()
  point(tab, right_thigh)
  tab.pointer_up()
  expect heading(tab) == "Study her pose"
}

test "the pointer only drops the curtain if it goes both down and up on the mannequin" {
  set_time_limit(120s)
  spots = [(left_knee, true), (left_hand, true), ((-96.0, 80.0), false), ((170.0, 30.0), false)]
  tab = open_game()
  for (from, starts_on_it) in spots {
    for (to, ends_on_it) in spots {
      point(tab, from)
      tab.pointer_down()
      point(tab, to)
      tab.pointer_up()
      has_dropped = heading(tab) == "Bend the mannequin"
      expect has_dropped == (starts_on_it and ends_on_it)
      if has_dropped { tab.press("p") }
    }
  }
}

test "a dragged limb follows the pointer, and the whole drag is one step to undo" {
  tab = ready_to_build()
  point(tab, right_thigh)
  tab.pointer_down()
  point(tab, right_knee_held_out)
  wait(600ms)
  expect is_wood(color(tab, 55.0, 80.0))
  point(tab, right_knee_held_forward)
  tab.pointer_up()
  expect positions(tab) == "-, -, -, -, Forward, -, -"
  tab.click("Undo")
  expect positions(tab) == "-, -, -, -, -, -, -"
}

test "in a rehearsal, a tap and a drag bend the mannequin, and the stage turns it" {
  tab = open_game()
  tab.click("Rehearse this pose")
  tap(tab, left_knee)
  point(tab, right_thigh)
  tab.pointer_down()
  point(tab, right_knee_held_out)
  tab.pointer_up()
  expect positions(tab) == "-, -, -, -, Out, Half bent, -"

  wait(600ms)
  expect is_wood(color(tab, 57.5, 106.0))
  point(tab, (150.0, 30.0))
  tab.pointer_down()
  point(tab, (190.0, 30.0))
  wait(600ms)
  expect not is_wood(color(tab, 57.5, 106.0))
}

test "a hand that's dragged to a dot close by stays there" {
  tab = ready_to_build()
  point(tab, left_hand)
  tab.pointer_down()
  point(tab, left_hand_held_forward)
  tab.pointer_up()
  expect positions(tab) == "-, Forward, -, -, -, -, -"
}

test "a limb goes to the dot that's drawn, when the keys have turned the mannequin" {
  tab = ready_to_build()
  for key in ["a", "a"] { tab.press(key) }
  wait(600ms)
  point(tab, right_thigh)
  tab.pointer_down()

  // Before the turn, the nearest dot to this was Back.
  point(tab, (52.5, 88.0))
  tab.pointer_up()
  expect positions(tab) == "-, -, -, -, Out, -, -"
}

test "an interrupted touch changes nothing, and nor does a second finger" {
  tab = ready_to_build()
  camera = camera_of(tab)
  (from, to) = (pixel(camera, 90.0, 72.0), pixel(camera, 68.0, 84.0))
  tab.finger_down(css("canvas"), from.0, from.1)
  tab.finger_move(css("canvas"), to.0, to.1)
  tab.finger_down(css("canvas"), from.0, from.1, finger: 2)
  tab.finger_up(finger: 2)
  tab.cancel_touch()
  expect positions(tab) == "-, -, -, -, -, -, -"

  tab.finger_down(css("canvas"), from.0, from.1)
  tab.finger_move(css("canvas"), to.0, to.1)
  tab.finger_up()
  expect positions(tab) == "-, -, -, -, Out, -, -"
}

test "a peek in the middle of a drag drops the limb" {
  tab = ready_to_build()
  point(tab, right_thigh)
  tab.pointer_down()
  point(tab, right_knee_held_out)
  tab.press_in("Peek (1 free)", "enter")
  expect heading(tab) == "One more look"
  tab.press_in("Back to the mannequin", "enter")
  tab.pointer_up()
  expect positions(tab) == "-, -, -, -, -, -, -"
}

test "dragging the stage turns the mannequin, which springs back" {
  tab = ready_to_build()

  // This is its right hand.
  expect is_wood(color(tab, 57.5, 106.0))
  point(tab, (150.0, 30.0))
  tab.pointer_down()
  point(tab, (190.0, 30.0))
  wait(600ms)
  expect not is_wood(color(tab, 57.5, 106.0))
  tab.pointer_up()
  wait(600ms)
  expect is_wood(color(tab, 57.5, 106.0))
}

// Two fingers on the stage.
import test_tabs { BrowserTab, css, open_blank_tab, wait }
import vectors { vec2 }
import ./camera { Camera }
import ./motion { Motion }
import ./playing { positions }
import ./rules/geometry { Point }
import ./rules/pose { Pose }
import ./rules/puzzle { Puzzle }
import ./rules/round { Round }
import ./rules/sight { as_seen, tip }
import ./scene { Scene }

with test_tabs

type Pixel = (F64, F64)

const straight = "-, -, -, -, -, -, -"

fn open_on_phone() -> BrowserTab {
  tab = open_blank_tab()
  tab.set_frame_rate(2)
  tab.add_touch_screen()
  tab.resize(360, 640)
  tab.visit("/?city=venice&pose=13")
  tab
}

// The middle of the mannequin's left thigh, its Out dot, and the bare stage beside it.
fn landmarks(tab: BrowserTab, focus: F64) -> (Pixel, Pixel, Pixel) {
  round = Round(Puzzle.deal(:venice, 13))
  mannequin = Scene(round, Motion(round)).mannequin
  box = tab.bounding_box(css("canvas"))
  camera = Camera(box.width, box.height, focus)
  base = as_seen(mannequin.at).xy()
  thigh = base + as_seen(mannequin.body.hinge(:left_hip).pointer.along(0.5)).xy()
  out = base + tip(Pose.straight().bent(:left_hip, :out), round.puzzle.mannequin_facing, :left_hip)
  (pixel_of(camera, thigh), pixel_of(camera, out), pixel_of(camera, thigh - vec2(60.0, 20.0)))
}

fn pixel_of(camera: Camera, spot: Point) -> Pixel {
  (camera.origin.x + spot.x * camera.scale, camera.origin.y - spot.y * camera.scale)
}

fn put(tab: BrowserTab, finger: Int, at: Pixel) {
  tab.finger_down(css("canvas"), at.0, at.1, finger: finger)
}

fn slide(tab: BrowserTab, finger: Int, to: Pixel) {
  tab.finger_move(css("canvas"), to.0, to.1, finger: finger)
}

test "a pinch that begins on a thigh bends nothing, and one finger then does" {
  set_time_limit(120s)
  tab = open_on_phone()
  tab.click("Rehearse this pose")
  (thigh, out, beside) = landmarks(tab, 0.0)
  put(tab, 1, thigh)
  put(tab, 2, beside)
  slide(tab, 1, out)
  slide(tab, 2, (beside.0 - 30.0, beside.1))
  for finger in each([1, 2], [2, 1]) { tab.finger_up(finger: finger) }
  expect positions(tab) == straight and tab.is_disabled("Undo")
  expect tab.is_visible("4 joints differ")

  put(tab, 1, thigh)
  slide(tab, 1, out)
  tab.finger_up()
  expect positions(tab) == "-, -, -, Out, -, -, -"
}

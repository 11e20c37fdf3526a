// Steps and questions that the page tests share.
import test_tabs { BoundingBox, BrowserTab, TestColor, css, open_blank_tab, wait }
import ./camera { Camera }
import ./rules/geometry { Point }
import ./rules/tour { City }

// Here her spine is bent back, her left hand is at her head, and her right leg is out.
// She's turned 35 degrees to her right, and the mannequin 55 degrees to its left.
pub const known_pose = "/?city=paris&pose=4"
pub const right_answer: List<Text> = ["Spine: Back", "Left elbow: To head", "Right hip: Out"]

pub type WindowSize = (Int, Int)

// A test runs every frame, so one that doesn't watch the picture is quicker with fewer of them.
pub data Device {
  size: WindowSize = (1280, 800),
  frame_rate: Int = 5,
  has_touch: Bool = false,
  reduces_motion: Bool = false,
}

// With reduced motion, she starts out holding still, and the verdict comes at once.
pub const calm_device = Device { frame_rate: 1, reduces_motion: true }

// `saved` has the keys and texts that are in the browser's storage before the page loads.
pub fn open_game(
  address: Str = known_pose,
  device: Device = Device {},
  saved: [(Str, Str)] = [],
  browser: Str = "tab",
) -> BrowserTab {
  tab = open_blank_tab(browser)
  tab.set_frame_rate(device.frame_rate)
  if device.has_touch { tab.add_touch_screen() }
  tab.resize(device.size.0, device.size.1)
  tab.set_reduced_motion(device.reduces_motion)
  for (key, text) in saved { tab.store(:local, key, text) }
  tab.visit(address)
  tab
}

// A step is an address, a city, "reload" or a button.
pub fn take_steps(tab: BrowserTab, steps: [Text]) {
  for step in steps {
    if step == "reload" {
      tab.reload()
    } else if step.starts_with("/") {
      tab.visit(step)
    } else if City.all.any(city => city.label == step) {
      tab.click(css(".itinerary button", text: step))
    } else {
      tab.click(step)
    }
  }
}

pub fn is_in_window(box: BoundingBox, size: WindowSize) -> Bool {
  0.0 <= box.x <= F64(size.0) - box.width and 0.0 <= box.y <= F64(size.1) - box.height
}

pub fn build(tab: BrowserTab, bends: [Text]) {
  tab.click("Drop the curtain")
  for bend in bends { tab.click(bend) }
  wait(1s)
}

// The position that's lit for each joint, from the spine to the right knee.
pub fn positions(tab: BrowserTab) -> Text {
  lit = tab.texts(css(".joint [aria-pressed=true]"))
  lit.join(", ").replace("Straight", "-")
}

pub type Pixel = (F64, F64)

// `focus` only matters on a small canvas. Its default is the mannequin, as it is while building.
pub fn camera_of(tab: BrowserTab, focus: F64 = 1.0) -> Camera {
  box = tab.bounding_box(css("canvas"))
  Camera(box.width, box.height, focus)
}

// The pixel that shows a spot, given in centimeters right of and above the middle of the floor.
// This checks the page's own sums, so it doesn't borrow them.
pub fn pixel(camera: Camera, right: F64, up: F64) -> Pixel {
  (camera.origin.x + right * camera.scale, camera.origin.y - up * camera.scale)
}

pub fn color_at(tab: BrowserTab, at: Pixel) -> TestColor { tab.color_at(css("canvas"), at.0, at.1) }

pub fn color(tab: BrowserTab, right: F64, up: F64) -> TestColor {
  color_at(tab, pixel(camera_of(tab), right, up))
}

pub fn is_wood(it: TestColor) -> Bool { it.g > 105 and it.r > it.g + 20 and it.g > it.b + 40 }

fn is_teal(it: TestColor) -> Bool { it.g > it.r + 60 }

pub fn can_see_her(tab: BrowserTab) -> Bool {
  [-110.0, -100.0, -90.0, -80.0].any(right => is_teal(color(tab, right, 100.0)))
}

pub fn submit(tab: BrowserTab, bends: [Text]) {
  build(tab, bends)
  tab.click("Close the lid")
  tab.click("Skip to the verdict")
  wait(500ms)
}

pub fn heading(tab: BrowserTab) -> Text { tab.texts(css("h2")).join("") }

pub fn rehearse(tab: BrowserTab, bends: [Text]) {
  tab.click("Rehearse this pose")
  for bend in bends { tab.click(bend) }
}

pub fn hear_verdict(tab: BrowserTab) {
  tab.click("Close the lid")
  tab.click("Skip to the verdict")
}

pub fn current_city(tab: BrowserTab) -> Text { tab.name_of(css(".itinerary [aria-current=true]")) }

// Her bends, as a screen reader is told them while she's studied.
pub fn her_pose(tab: BrowserTab) -> Text {
  told = tab.name_of(css("canvas"))
  start = told.find_bytes("Spine") else panic("she should be in view")
  told[start..]
}

pub fn copy_link(tab: BrowserTab) -> Text {
  tab.click("Copy a link to this pose")
  query = (tab.copied() else "").cut('?').1 else panic("the link should name the pose")
  "/?{query}"
}

// Reads a tag from the canvas. An R has ink in its upper right, where an L has none.
pub fn letter_at(tab: BrowserTab, center: Point) -> Str {
  is_dark = [(-4.6, 0.0), (4.6, 0.0), (0.0, 4.8)].all(((across, rise)) => {
    found = color(tab, center.x + across, center.y + rise)
    found.r < 50 and found.g < 30
  })

  if not is_dark { return "-" }
  is_inked = [1.2, 1.7, 2.2].any(
    across => [0.8, 1.4].any(rise => color(tab, center.x + across, center.y + rise).g > 150)
  )
  if is_inked { "R" } else { "L" }
}

// The colors along a line that slants across her and her trunk, from its floor to her chest.
pub fn picture(tab: BrowserTab) -> List<TestColor> {
  camera = camera_of(tab, focus: 0.0)
  List.filled_by(24, step => {
    (right, up) = (-142.0 + 3.0 * F64(step), 5.0 * F64(step))
    color_at(tab, pixel(camera, right, up))
  })
}

// After two seconds, the picture is the same at every half second of the next ten.
pub fn is_still(tab: BrowserTab) -> Bool {
  wait(2s)
  settled = picture(tab)
  for _ in 0..20 {
    wait(500ms)
    if picture(tab) != settled { return false }
  }

  true
}

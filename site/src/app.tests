import test_tabs { css, open_tab, wait }
import ./camera { Camera }

test "the mannequin is painted on its stand" with test_tabs {
  tab = open_tab("/")
  wait(100ms)
  box = tab.bounding_box(css("canvas"))
  Camera { origin, scale } = Camera(box.width, box.height, -1.0)
  wood = tab.color_at(css("canvas"), origin.x + 96.0 * scale, origin.y - 130.0 * scale)
  expect wood.r > 150 and wood.r > wood.g > wood.b
}

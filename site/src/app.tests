import test_tabs { css, open_tab }

test "she's painted in teal, and the mannequin in wood" with test_tabs {
  tab = open_tab("/")
  her = tab.color_at(css("canvas"), 311.0, 350.0)
  mannequin = tab.color_at(css("canvas"), 889.0, 350.0)
  expect her.g > her.r and mannequin.r > mannequin.b
}

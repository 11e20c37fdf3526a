// The "Hold still" switch. The slider that comes with it has panels/slider.tests.
import test_tabs { BrowserTab, TestColor, css, wait }
import ./motion { Motion }
import ./playing {
  Device, build, color, copy_link, heading, hear_verdict, her_pose, is_still, letter_at, open_game,
  picture, positions, rehearse,
}
import ./rules/puzzle { Puzzle }
import ./rules/round { Round }
import ./rules/sight { as_seen }
import ./scene { Scene }

with test_tabs

const switch = "Hold still"
const link = "/?city=paris&pose=41"

fn is_pressed(tab: BrowserTab) -> Bool { tab.attribute(switch, "aria-pressed") == "true" }

// One change could be a cut, so this asks for a new picture three times running.
fn rocks(tab: BrowserTab) -> Bool {
  pictures = List.filled_by(4, _ => {
    wait(1s)
    picture(tab)
  })

  [1, 2, 3].all(now => pictures[now] != pictures[now - 1])
}

test "the switch starts off, stops her, and lets her go again by keyboard" {
  set_time_limit(120s)
  tab = open_game(link)
  expect not is_pressed(tab) and rocks(tab)
  tab.click(switch)
  expect is_pressed(tab) and is_still(tab)
  tab.press_in("Sound", "tab")
  tab.press("space")
  expect not is_pressed(tab) and rocks(tab)
}

test "with reduced motion the switch starts on, until the player turns it off" {
  set_time_limit(120s)
  tab = open_game(link, Device { reduces_motion: true })
  expect is_pressed(tab) and is_still(tab)
  tab.click(switch)
  tab.reload()
  expect not is_pressed(tab) and rocks(tab)
}

test "a finger's choice lasts through another city and a reload" {
  set_time_limit(120s)
  tab = open_game(link)
  tab.tap(switch)
  tab.click("Kyoto, 0 of 3 stars")
  expect is_pressed(tab) and is_still(tab)
  tab.reload()
  expect is_pressed(tab) and is_still(tab)
}

test "a choice that agreed with the device is kept when the device changes, and no choice isn't" {
  set_time_limit(120s)
  (is_reduced, presses) = (each(false, true), each(0, 2))
  tab = open_game(link)
  tab.set_reduced_motion(is_reduced)
  tab.reload()
  for _ in 0..presses { tab.click(switch) }
  tab.set_reduced_motion(not is_reduced)
  tab.reload()
  expect is_pressed(tab) == if presses == 0 { not is_reduced } else { is_reduced }
}

test "two tabs share the switch" {
  (first, second) = (open_game(link), open_game(link))
  first.click(switch)
  expect is_pressed(second)
  second.click(switch)
  expect not is_pressed(first)
}

test "the switch works when it can't be saved, and a mangled save leaves it to the device" {
  set_time_limit(120s)
  tab = open_game(link, Device { reduces_motion: true })
  tab.store(:local, "still", "perhaps")
  tab.reload()
  expect is_pressed(tab)
  tab.set_storage_full(true)
  tab.click(switch)
  expect not is_pressed(tab) and rocks(tab)
}

test "she's still during a peek, and the switch costs no bend, no Undo and no star" {
  set_time_limit(120s)
  tab = open_game(link)
  tab.click(switch)
  build(tab, ["Spine: Left"])
  tab.click("Peek (1 free)")
  expect is_still(tab)
  for _ in 0..4 { tab.click(switch) }
  tab.click("Back to the mannequin")
  expect positions(tab) == "Left, -, -, -, -, -, -" and tab.is_enabled("Undo")
  for step in ["Left elbow: Forward", switch, switch, "Right elbow: Forward"] { tab.click(step) }
  hear_verdict(tab)
  expect heading(tab) == "She fits!" and tab.is_visible("With 1 peek")
  expect tab.is_visible("3 of 24 stars")
}

test "in a rehearsal she's still, and the switch leaves the count and the hint" {
  set_time_limit(120s)
  tab = open_game("/?city=venice&pose=13")
  rehearse(tab, ["Spine: Back", "Hint"])
  expect tab.texts(css(".coaching p")) == ["3 joints differ", "Right elbow: forgotten."]
  tab.click(switch)
  expect is_still(tab)
  expect tab.texts(css(".coaching p")) == ["3 joints differ", "Right elbow: forgotten."]

  // Her tags and the hint's ring are where the middle of her turn puts them.
  var round = Round(Puzzle.deal(:venice, 13))
  expect round.rehearse()
  Scene { her, tags, .. } = Scene(round, Motion(round))
  expect tags.map(tag => letter_at(tab, tag.center)).join("") == "LRLR"
  elbow = as_seen(her.at + her.body.hinge(:right_elbow).pivot())
  expect color(tab, elbow.x - 6.5, elbow.y) == TestColor { r: 0xff, g: 0x85, b: 0x85, a: 255 }
}

test "the switch doesn't skip the reveal" {
  set_time_limit(120s)
  tab = open_game(link)
  tab.click(switch)
  build(tab, ["Spine: Right", "Left elbow: Forward", "Right elbow: Forward"])
  tab.click("Close the lid")

  // The curtain is up within a second, she's in line within two, and the verdict comes at 4.8.
  wait(1s)
  turning = picture(tab)
  wait(3400ms)
  expect picture(tab) != turning and heading(tab) == "Will she fit?"
  wait(1s)
  expect heading(tab) == "A mirror image!" and tab.texts(css(".mistakes strong")) == ["Spine"]
  expect is_still(tab)
  rehearse(tab, [])
  expect is_still(tab)
}

test "reduced motion skips the reveal, even with the switch off" {
  tab = open_game(link, Device { reduces_motion: true })
  tab.click(switch)
  build(tab, ["Spine: Right"])
  tab.click("Close the lid")
  expect heading(tab) == "The lid won't shut"
}

test "the switch isn't part of a link" {
  tab = open_game(link)
  tab.click(switch)
  expect tab.address() == link and copy_link(tab) == link
  friend = open_game(link, browser: "friend")
  expect her_pose(friend) == "Spine: left. Left elbow: forward. Right elbow: forward."
  expect her_pose(tab) == her_pose(friend) and not is_pressed(friend)
}

test "a fresh deal with the switch on is what its seed gives with it off, and stays so" {
  set_time_limit(120s)
  tab = open_game(link)
  tab.click(switch)
  tab.click("{each("Vienna", "Kyoto", "New York")}, 0 of 3 stars")
  dealt = her_pose(tab)
  expect her_pose(open_game(copy_link(tab), browser: "friend")) == dealt
  tab.click(switch)
  expect her_pose(tab) == dealt
}

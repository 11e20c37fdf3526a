// What the player is told when the saved stars can't be read.
import test_tabs { BrowserTab, css, wait }
import ./playing {
  Device, WindowSize, build, heading, hear_verdict, is_in_window, known_pose, open_game,
  right_answer, submit,
}

with test_tabs

const slow_device = Device { frame_rate: 2 }
const notice = "Your saved stars couldn't be read, so the tour starts again."
const cut_short = `{"stars_by_city":{"vienna":3,"prague":2,"cai`
const four_stars = `{"stars_by_city":{"vienna":3,"prague":2,"cairo":4}}`

fn shows_notice(tab: BrowserTab, size: WindowSize = slow_device.size) -> Bool {
  if not tab.is_visible(notice) { return false }
  box = tab.bounding_box(css("[role=alert]", text: notice))
  is_in_window(box, size)
    and not tab.bounding_boxes(css("canvas, header, nav")).any(other => other.overlaps(box))
}

test "a damaged save is announced, and kept aside when a win replaces it" {
  set_time_limit(120s)
  (saved, size) = (each(cut_short, four_stars), each((1280, 800), (360, 640)))
  tab = open_game(known_pose, Device { ..slow_device, size }, saved: [("tour", saved)])
  expect shows_notice(tab, size) and tab.count(css(".itinerary .won")) == 0
  submit(tab, right_answer)
  tab.reload()
  expect tab.is_visible("Paris, 3 of 3 stars") and tab.count(css(".itinerary .won")) == 3
  expect not tab.is_visible(notice) and tab.stored(:local, "tour.unread") == saved
}

test "there's no notice with nothing saved, or with a good save" {
  fresh = open_game(known_pose, slow_device)
  expect not fresh.is_visible(notice) and fresh.is_visible("0 of 24 stars")
  good = `{"stars_by_city":{"vienna":3,"prague":2}}`
  kept = open_game(known_pose, slow_device, saved: [("tour", good)])
  expect not kept.is_visible(notice) and kept.is_visible("5 of 24 stars")
}

test "however the save is cut short or mangled, the notice shows and no star is guessed" {
  set_time_limit(180s)
  good = `{"stars_by_city":{"vienna":3}}`
  cuts = List.filled_by(good.size, length => Text(good.first_bytes(length)))
  wrong_stars = ["4", "-1", "2.5", `"3"`, "null"].map(stars => good.replace("3", stars))
  tab = open_game(known_pose, slow_device, saved: [("tour", good)])
  for saved in cuts + wrong_stars + ["null", "[]", `{"stars_by_city":[]}`, good + "}"] {
    tab.store(:local, "tour", saved)
    tab.reload()
    expect (saved, shows_notice(tab)) == (saved, true) and tab.is_visible("0 of 24 stars")
    tab.store(:local, "tour", good)
    expect not tab.is_visible(notice) and tab.is_visible("3 of 24 stars")
  }
}

test "a page that's open when the save is damaged says so, and a win saves the stars it had read" {
  set_time_limit(120s)
  size = (320, 568)
  good = `{"stars_by_city":{"vienna":2}}`
  tab = open_game(known_pose, Device { ..slow_device, size }, saved: [("tour", good)])
  build(tab, right_answer)
  tab.store(:local, "tour", cut_short)
  expect shows_notice(tab, size)
  hear_verdict(tab)
  expect not tab.is_visible(notice) and tab.stored(:local, "tour.unread") == cut_short
  expect tab.stored(:local, "tour") == `{"stars_by_city":{"vienna":2,"paris":3}}`
}

test "the notice stays in view through a miss and a rehearsal, and covers nothing" {
  set_time_limit(180s)
  size = each((320, 568), (568, 320))
  tab = open_game(known_pose, Device { ..slow_device, size }, saved: [("tour", cut_short)])
  steps = [
    "Hold still", "Drop the curtain", "Right knee: Folded", "Peek (1 free)",
    "Back to the mannequin", "Close the lid", "Skip to the verdict", "Rehearse this pose",
    "Play for stars",
  ]
  for step in steps {
    tab.click(step)
    expect shows_notice(tab, size) and tab.stored(:local, "tour") == cut_short
    stage = tab.bounding_box(css("canvas"))
    expect stage.y + stage.height <= F64(size.1) and stage.height >= 140.0
    expect not tab.is_visible(css(".angle-slider"))
      or not tab.bounding_box(css(".angle-slider")).overlaps(stage)
  }
}

test "the notice doesn't give the verdict away, and moves no button when it goes" {
  set_time_limit(120s)
  size = each((1280, 800), (360, 640))
  tab = open_game(known_pose, Device { ..slow_device, size }, saved: [("tour", cut_short)])
  build(tab, right_answer)
  tab.click("Close the lid")
  wait(1s)
  expect heading(tab) == "Will she fit?" and shows_notice(tab, size)
  panel = tab.bounding_box(css(".panel"))
  wait(15s)
  expect heading(tab) == "She fits!" and not tab.is_visible(notice)
  expect tab.bounding_box(css(".panel")).y == panel.y
  tab.click("On to Vienna")
  expect not tab.is_visible(notice)
}

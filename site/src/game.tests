import test_tabs { BrowserTab, css, wait }
import ./playing {
  build, calm_device, copy_link, current_city, heading, known_pose, open_game, positions,
  right_answer, submit, take_steps,
}

with test_tabs

test "a win earns its stars, and the tour moves on" {
  tab = open_game()
  submit(tab, right_answer)
  expect tab.count(css(".award .won")) == 3 and tab.is_visible("Without a single peek")
  expect tab.is_visible("3 of 24 stars") and current_city(tab) == "Paris, 3 of 3 stars"
  tab.click("On to Vienna")
  expect current_city(tab) == "Vienna, 0 of 3 stars" and heading(tab) == "Study her pose"
  expect tab.is_visible("3 of 24 stars")
}

test "the stars don't give the verdict away, and a reload during the reveal keeps them" {
  tab = open_game()
  build(tab, right_answer)
  tab.click("Close the lid")
  wait(500ms)
  expect tab.is_visible("0 of 24 stars")
  tab.visit("/")
  expect tab.is_visible("3 of 24 stars") and current_city(tab) == "Vienna, 0 of 3 stars"
}

test "a peek that says it costs a star does" {
  tab = open_game()
  build(tab, right_answer)
  for label in ["Peek (1 free)", "Peek (costs a star)"] {
    tab.click(label)
    tab.click("Back to the mannequin")
  }

  tab.click("Close the lid")
  tab.click("Skip to the verdict")
  expect tab.count(css(".award .won")) == 2 and tab.is_visible("With 2 peeks")
  expect tab.is_visible("2 of 24 stars")
}

test "the Peek button says what each peek costs, and the last star is never taken" {
  set_time_limit(120s)
  tab = open_game("/?city=istanbul&pose=5", calm_device)
  tab.click("Drop the curtain")
  costs = ["Peek (2 free)", "Peek (1 free)", "Peek (costs a star)", "Peek (costs a star)", "Peek"]
  for label in costs { take_steps(tab, [label, "Back to the mannequin"]) }
  take_steps(tab, [
    "Spine: Back", "Left elbow: To hip", "Right elbow: Forward", "Left hip: Forward",
    "Left knee: Folded", "Right knee: Half bent", "Close the lid",
  ])
  expect heading(tab) == "She fits!" and tab.count(css(".award .won")) == 1
  expect tab.is_visible("With 5 peeks") and tab.is_visible("1 of 24 stars")
  expect tab.texts(css(".panel button")) == ["Play an encore here", "On to Cairo"]
}

test "a worse win shows its own stars, and the city keeps its best" {
  tab = open_game(known_pose, calm_device, saved: [("tour", `{"stars_by_city":{"paris":3}}`)])
  tab.click("Drop the curtain")
  for label in ["Peek (1 free)", "Peek (costs a star)"] {
    take_steps(tab, [label, "Back to the mannequin"])
  }

  take_steps(tab, right_answer + ["Close the lid"])
  expect tab.count(css(".award .won")) == 2 and current_city(tab) == "Paris, 3 of 3 stars"
  expect tab.is_visible("3 of 24 stars")
}

test "a wrong answer earns nothing" {
  tab = open_game()
  submit(tab, ["Spine: Back"])
  expect tab.is_visible("0 of 24 stars") and tab.is_visible("Try a new pose")
}

test "choosing the same city keeps the round, and choosing another starts afresh" {
  tab = open_game()
  build(tab, ["Spine: Back"])
  tab.click("Paris, 0 of 3 stars")
  expect positions(tab) == "Back, -, -, -, -, -, -"
  tab.click("Istanbul, 0 of 3 stars")
  expect tab.texts(css(".count strong")) == ["6"]
}

test "the last city to be packed completes the tour, counting stars won in another tab" {
  tab = open_game()
  others = `"vienna":1,"prague":2,"venice":3,"istanbul":1,"cairo":2,"kyoto":3,"new_york":1`
  tab.store(:local, "tour", `{"stars_by_city":{` + others + `}}`)
  submit(tab, right_answer)
  expect tab.is_visible("The tour is complete, with 16 of 24 stars. Take a bow!")
}

fn win_in_new_york(tour: Str) -> BrowserTab {
  tab = open_game("/?city=new_york&pose=5", calm_device, saved: [("tour", tour)])
  take_steps(tab, [
    "Drop the curtain", "Spine: Forward", "Left elbow: To head", "Right elbow: Forward",
    "Left hip: Forward", "Right hip: Back", "Left knee: Half bent", "Right knee: Half bent",
    "Close the lid",
  ])
  tab
}

test "a win in the last city leads back to the first that was skipped" {
  tab = win_in_new_york(`{"stars_by_city":{"paris":3,"vienna":2,"venice":1}}`)
  expect tab.is_visible("9 of 24 stars") and tab.is_visible("On to Prague")
  expect not tab.has_text(css(".panel"), "The tour is complete")
}

test "a complete tour only offers an encore, and a reload opens in Paris" {
  others = `"paris":3,"vienna":3,"prague":3,"venice":3,"istanbul":3,"cairo":3,"kyoto":3`
  tab = win_in_new_york(`{"stars_by_city":{` + others + `}}`)
  expect tab.is_visible("The tour is complete, with 24 of 24 stars. Take a bow!")
  expect tab.texts(css(".panel button")) == ["Play an encore here"]
  tab.reload()
  expect current_city(tab) == "Paris, 3 of 3 stars"
}

test "a mangled address or save opens in Paris" {
  tab = open_game()
  tab.store(:local, "tour", `{"stars_by_city":{"paris":99}}`)
  tab.visit("/?city=atlantis&pose=-9999999999999999999999")
  expect current_city(tab) == "Paris, 0 of 3 stars" and heading(tab) == "Study her pose"
  tab.visit("/?pose=-9223372036854775807")
  expect heading(tab) == "Study her pose"
}

test "a copied link shows a friend the same pose" {
  tab = open_game()
  tab.click("Kyoto, 0 of 3 stars")
  link = copy_link(tab)
  submit(tab, ["Left knee: Folded"])

  friend = open_game(link)
  submit(friend, ["Left knee: Folded"])
  expect current_city(friend) == "Kyoto, 0 of 3 stars"
  expect friend.count(css(".mistakes li")) >= 3
  expect friend.texts(css(".mistakes li")) == tab.texts(css(".mistakes li"))
}

test "a link stays in the address until its round ends, however that happens" {
  set_time_limit(180s)
  link = each(known_pose, "/?city=paris", "/?pose=4")
  endings: List<List<Text>> = [
    ["Close the lid"],
    right_answer + ["Close the lid"],
    ["Kyoto, 0 of 3 stars"],
  ]
  ending = each(endings)

  tab = open_game(link)
  build(tab, ["Spine: Left"])
  expect tab.address() == link
  for step in ending { tab.click(step) }
  expect tab.address() == "/"
}

test "a pose's link can still be copied once it has left the address" {
  tab = open_game(known_pose, calm_device)
  take_steps(tab, ["Drop the curtain", "Spine: Left", "Close the lid"])
  expect tab.address() == "/" and copy_link(tab) == "/?city=paris&pose=4"
  expect tab.is_visible("Link copied. See if a friend can pack her.")
}

// What a link or a fresh deal opens with, once a lid has been closed or a pose rehearsed.
import test_tabs { BrowserTab }
import ./playing {
  Device, calm_device, copy_link, heading, hear_verdict, her_pose, known_pose, open_game, positions,
  rehearse, right_answer, submit, take_steps,
}

with test_tabs

const miss: List<Text> = ["Drop the curtain", "Spine: Left", "Close the lid"]

test "sixty misses in New York never bring the same pose twice running" {
  set_time_limit(5m)
  tab = open_game("/?city=new_york&pose=1", calm_device)
  for _ in 0..60 {
    missed = her_pose(tab)
    take_steps(tab, miss + ["Try a new pose"])
    expect her_pose(tab) != missed
  }
}

// Chance does its worst, and offers the same seed every time.
data LoadedDice { seed: Int }

LoadedDice is Dice {
  fn roll(self) -> Int { @seed }
}

// Seed 49 gives this pose too, facing the other way.
const known = "Spine: back. Left elbow: to head. Right hip: out."
const fit: List<Text> = ["Drop the curtain"] + right_answer + ["Close the lid"]

fn expect_no_way_to_deal_it_again() {
  (ending, again) = each((miss, "Try a new pose"), (fit, "Play an encore here"))
  tab = open_game("/?city=paris", calm_device)
  expect her_pose(tab) == known

  ways: List<List<Text>> = [
    [again],
    ["Paris"],
    ["Vienna", "Paris"],
    ["reload", "Paris"],
    ["/?city=paris"],
    ["/?city=paris&pose=4."],
    [again, "Rehearse this pose", "Play for stars"],
    ["Prague"] + miss + ["Paris"],
  ]
  for way in ways {
    tab.store(:local, "last_closed", none)
    take_steps(tab, [known_pose] + ending + way)
    expect her_pose(tab) != known
  }
}

test "after a fit or a miss, no way of getting a fresh deal brings that pose back"
    with Dice = LoadedDice { seed: 4 } {
  set_time_limit(5m)
  expect_no_way_to_deal_it_again()
}

test "nor does it come back facing the other way" with Dice = LoadedDice { seed: 49 } {
  set_time_limit(5m)
  expect_no_way_to_deal_it_again()
}

test "a link to the pose that was just shown earns stars, and takes no rehearsed pose's place"
    with Dice = LoadedDice { seed: 4 } {
  set_time_limit(120s)
  tab = open_game(known_pose, calm_device)
  take_steps(tab, miss + [known_pose])
  expect heading(tab) == "Study her pose" and her_pose(tab) == known
  take_steps(tab, fit)
  expect tab.is_visible("3 of 24 stars") and tab.stored(:local, "rehearsed") is none
  tab.click("Play an encore here")
  expect her_pose(tab) != known
}

test "only the last pose is passed over, and a rehearsal's lid counts"
    with Dice = LoadedDice { seed: 4 } {
  set_time_limit(120s)
  tab = open_game(known_pose, calm_device)
  take_steps(tab, miss + ["Try a new pose", "Rehearse this pose", "Spine: Left", "Close the lid"])
  tab.click("Play for stars")
  expect her_pose(tab) == known
}

test "a reload after a miss doesn't deal the pose whose answer was just shown"
    with Dice = LoadedDice { seed: 4 } {
  tab = open_game()
  submit(tab, ["Spine: Left"])
  tab.reload()
  expect her_pose(tab) != known
}

test "a reload in the middle of the reveal doesn't bring the pose back"
    with Dice = LoadedDice { seed: 4 } {
  set_time_limit(120s)
  tab = open_game()
  take_steps(tab, miss)
  expect heading(tab) == "Will she fit?"
  tab.reload()
  expect her_pose(tab) != known
}

test "tabs that close lids by turns keep each other's poses, even if one slept through it"
    with Dice = LoadedDice { seed: 4 } {
  set_time_limit(120s)
  (first, second) =
    (open_game(known_pose, calm_device), open_game("/?city=prague&pose=4", calm_device))
  in_prague = her_pose(second)
  for step in miss {
    for tab in [first, second] { tab.click(step) }
  }

  take_steps(first, ["Prague"])
  take_steps(second, ["Paris"])
  expect her_pose(first) != in_prague and her_pose(second) != known

  sleeper = open_game("/?city=vienna", browser: "sleeper")
  sleeper.store(:local, "last_closed", first.stored(:local, "last_closed"), is_heard: false)
  take_steps(sleeper, ["Paris"])
  expect her_pose(sleeper) != known
}

test "the pose is passed over even if its save was damaged, or nothing can be saved"
    with Dice = LoadedDice { seed: 4 } {
  set_time_limit(120s)
  tab = open_game(known_pose, calm_device)
  tab.store(:local, "last_closed", each(`{"pose_by_city":{}}`, `{"pose_by_ci`))
  tab.set_storage_full(each(false, true))
  take_steps(tab, miss + ["Try a new pose"])
  expect her_pose(tab) != known
  take_steps(tab, ["Vienna", "Paris"])
  expect her_pose(tab) != known
}

const reason = "The link opened this way because you've rehearsed its pose lately."

test "a link to a rehearsed pose opens as its rehearsal, but earns a friend stars" {
  set_time_limit(120s)
  tab = open_game()
  rehearse(tab, right_answer)
  link = copy_link(tab)
  expect link == known_pose and not tab.is_visible(reason)
  hear_verdict(tab)
  expect heading(tab) == "She fits!" and tab.is_visible("0 of 24 stars")

  tab.visit(link)
  expect heading(tab) == "Rehearsal" and tab.is_visible(reason)
  expect positions(tab) == "-, -, -, -, -, -, -"
  tab.reload()
  expect heading(tab) == "Study her pose"

  friend = open_game(link, browser: "friend")
  submit(friend, right_answer)
  expect friend.is_visible("3 of 24 stars")
}

// Each of these seeds gives another pose, and none gives the known one.
fn rehearse_in_paris(tab: BrowserTab, seeds: [Int]) {
  for seed in seeds {
    tab.visit("/?city=paris&pose={seed}")
    rehearse(tab, [])
  }
}

test "a pose counts as rehearsed through nine others in its city, and opening its link renews it" {
  set_time_limit(180s)
  tab = open_game()
  rehearse(tab, [])
  rehearse_in_paris(tab, [11, 12, 13, 14, 15, 16, 17, 18, 19])
  for step in ["Spine: Left", "Close the lid", "Skip to the verdict"] { tab.click(step) }
  rehearse(tab, ["Vienna, 0 of 3 stars"])
  rehearse(tab, [])
  tab.visit(known_pose)
  expect heading(tab) == "Rehearsal"

  rehearse_in_paris(tab, [20])
  tab.visit(known_pose)
  expect heading(tab) == "Rehearsal"
  tab.visit("/?city=paris&pose=11")
  expect heading(tab) == "Study her pose"
}

test "a pose no longer counts as rehearsed after ten others in its city" {
  set_time_limit(180s)
  tab = open_game()
  rehearse(tab, [])
  rehearse_in_paris(tab, [11, 12, 13, 14, 15, 16, 17, 18, 19, 20])
  tab.visit(known_pose)
  submit(tab, right_answer)
  expect tab.is_visible("3 of 24 stars")
}

test "in New York, no fresh deal is one of the ten poses before it, even after a reload" {
  set_time_limit(5m)
  tab = open_game("/?city=new_york", Device { frame_rate: 1 })
  var dealt: List<Text> = [her_pose(tab)]
  for count in 1..=30 {
    rehearse(tab, ["Play for stars"])
    expect not dealt[max(count - 10, 0)..].has(her_pose(tab))
    if count % 5 == 0 {
      tab.reload()
      tab.click("New York, 0 of 3 stars")
      expect not dealt[max(count - 10, 0)..].has(her_pose(tab))
    }

    dealt.push(her_pose(tab))
  }

  // Seeds that were passed over mustn't put the link out of step with the stage.
  expect her_pose(open_game(copy_link(tab), browser: "friend")) == dealt[30]
}

test "two tabs that rehearse by turns keep each other's poses" {
  set_time_limit(120s)
  (first, second) = (open_game(), open_game("/?city=paris&pose=11"))
  rehearse(first, [])
  rehearse(second, [])
  first.visit("/?city=paris&pose=11")
  second.visit(known_pose)
  expect heading(first) == "Rehearsal" and heading(second) == "Rehearsal"
}

test "a rehearsal in one tab doesn't spoil a try that's already open in another" {
  set_time_limit(120s)
  (trying, rehearsing) = (open_game(), open_game())
  rehearse(rehearsing, [])
  submit(trying, right_answer)
  expect trying.is_visible("3 of 24 stars")
}

// The dice start every deal from the same seed, so these ten are the first that it could pick.
test "a tab that slept through another's rehearsals isn't dealt their poses"
    with Dice = LoadedDice { seed: 4 } {
  set_time_limit(120s)
  awake = open_game("/?city=new_york", browser: "awake")
  var poses = List<Text>()
  for _ in 0..10 {
    poses.push(her_pose(awake))
    rehearse(awake, ["Play for stars"])
  }

  sleeper = open_game("/?city=new_york")
  expect her_pose(sleeper) == poses[0]
  take_steps(sleeper, ["Paris"])
  sleeper.store(:local, "rehearsed", awake.stored(:local, "rehearsed"), is_heard: false)
  take_steps(sleeper, ["New York"])
  expect not poses.has(her_pose(sleeper)) and her_pose(sleeper) == her_pose(awake)
}

const two_stars = `{"stars_by_city":{"vienna":2}}`

test "every save is read and written as it always has been" {
  bends = `["back","to_head","straight","straight","out","straight","straight"]`
  poses = `{"poses_by_city":{"paris":[` + bends + `]}}`
  tab = open_game("/?city=paris&pose=49", calm_device, saved: [
    ("tour", two_stars),
    ("still", "false"),
    ("sound", "false"),
    ("rehearsed", poses[..]),
  ])
  expect heading(tab) == "Rehearsal" and tab.is_visible("2 of 24 stars")
  for switch in ["Sound", "Hold still"] { expect tab.attribute(switch, "aria-pressed") == "false" }
  take_steps(tab, ["Spine: Left", "Close the lid"])
  expect tab.stored(:local, "rehearsed") == poses
  expect tab.stored(:local, "last_closed") == `{"pose_by_city":{"paris":` + bends + `}}`
}

test "damage to the saved poses costs no stars and gets no notice, and they're saved afresh" {
  tab = open_game(known_pose, calm_device, saved: [
    ("tour", two_stars),
    ("rehearsed", `{"poses_by_ci`),
    ("last_closed", `{"pose_by_ci`),
  ])
  expect heading(tab) == "Study her pose" and tab.is_visible("2 of 24 stars")
  expect not tab.is_visible("Your saved stars couldn't be read, so the tour starts again.")
  take_steps(tab, ["Rehearse this pose", known_pose])
  expect heading(tab) == "Rehearsal"
}

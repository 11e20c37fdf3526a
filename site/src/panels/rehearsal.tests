import test_tabs { css, wait }
import ../playing {
  build, can_see_her, color, current_city, hear_verdict, heading, her_pose, is_wood, open_game,
  positions, rehearse, right_answer, submit,
}

with test_tabs

test "a rehearsal from a peek keeps the bends, with her in view and nothing to undo" {
  tab = open_game()
  build(tab, ["Right hip: Out"])
  expect not tab.is_visible("Rehearse this pose")
  tab.click("Peek (1 free)")
  rehearse(tab, [])
  expect tab.is_visible("This is a rehearsal, for no stars.")
  expect positions(tab) == "-, -, -, -, Out, -, -" and tab.is_disabled("Undo")
  expect tab.name_of(css("canvas")).ends_with("Spine: back. Left elbow: to head. Right hip: out.")

  tab.press("p")
  wait(5s)
  expect heading(tab) == "Rehearsal" and not tab.has_text(css(".panel"), "Peek")
  expect can_see_her(tab) and is_wood(color(tab, 58.0, 80.0))
}

test "a miss can be rehearsed again and again, and a fit then earns nothing" {
  set_time_limit(120s)
  tab = open_game()
  submit(tab, ["Spine: Back", "Right elbow: To head", "Left hip: Out"])
  rehearse(tab, ["Right elbow: Straight", "Left hip: Straight"])
  tab.click("Close the lid")
  wait(2s)
  expect heading(tab) == "Will she fit?"
  tab.click("Skip to the verdict")
  expect tab.texts(css(".mistakes strong")) == ["Left elbow", "Right hip"]
  expect tab.texts(css(".panel button")) == ["Rehearse this pose", "Play for stars"]

  rehearse(tab, right_answer)
  hear_verdict(tab)
  expect heading(tab) == "She fits!" and tab.is_visible("That was a rehearsal, for no stars.")
  expect tab.texts(css(".panel button")) == ["Play for stars"] and tab.count(css(".award")) == 0
  expect tab.is_visible("0 of 24 stars") and tab.stored(:local, "tour") is none
}

test "Play for stars, another city and a reload each end a rehearsal, but its own city doesn't" {
  set_time_limit(120s)
  (steps, city) = each(
    (["Play for stars"][..], "Paris"),
    (["Close the lid", "Skip to the verdict", "Play for stars"][..], "Paris"),
    (["Kyoto, 0 of 3 stars"][..], "Kyoto"),
    (["reload"][..], "Paris"),
  )
  tab = open_game()
  rehearsed = her_pose(tab)
  rehearse(tab, ["Spine: Left", "Paris, 0 of 3 stars"])
  expect heading(tab) == "Rehearsal"
  for step in steps {
    if step == "reload" { tab.reload() } else { tab.click(step) }
  }

  expect heading(tab) == "Study her pose" and her_pose(tab) != rehearsed
  expect current_city(tab) == "{city}, 0 of 3 stars"
  build(tab, [])
  expect positions(tab) == "-, -, -, -, -, -, -" and not can_see_her(tab)
}

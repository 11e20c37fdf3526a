import test_tabs { BrowserTab, css, wait }
import ../playing {
  build, calm_device, can_see_her, color, current_city, heading, hear_verdict, her_pose, is_wood,
  open_game, positions, rehearse, right_answer, submit, take_steps,
}

with test_tabs

test "a rehearsal from a peek keeps the bends, with her in view and nothing to undo" {
  tab = open_game()
  build(tab, ["Right hip: Out"])
  expect not tab.is_visible("Rehearse this pose")
  tab.click("Peek (1 free)")
  rehearse(tab, [])
  expect tab.is_visible("This is a rehearsal, for no stars.")
  expect positions(tab) == "-, -, -, -, Out, -, -" and tab.is_disabled("Undo")
  expect tab.name_of(css("canvas")).ends_with("Spine: back. Left elbow: to head. Right hip: out.")

  tab.press("p")
  wait(5s)
  expect heading(tab) == "Rehearsal" and not tab.has_text(css(".panel"), "Peek")
  expect can_see_her(tab) and is_wood(color(tab, 58.0, 80.0))
}

test "a miss can be rehearsed again and again, and a fit then earns nothing" {
  set_time_limit(120s)
  tab = open_game()
  submit(tab, ["Spine: Back", "Right elbow: To head", "Left hip: Out"])
  rehearse(tab, ["Right elbow: Straight", "Left hip: Straight"])
  tab.click("Close the lid")
  wait(2s)
  expect heading(tab) == "Will she fit?"
  tab.click("Skip to the verdict")
  expect tab.texts(css(".mistakes strong")) == ["Left elbow", "Right hip"]
  expect tab.texts(css(".panel button")) == ["Rehearse this pose", "Play for stars"]

  rehearse(tab, right_answer)
  hear_verdict(tab)
  expect heading(tab) == "She fits!" and tab.is_visible("That was a rehearsal, for no stars.")
  expect tab.texts(css(".panel button")) == ["Play for stars"] and tab.count(css(".award")) == 0
  expect tab.is_visible("0 of 24 stars") and tab.stored(:local, "tour") is none
}

test "Play for stars, another city and a reload each end a rehearsal, but its own city doesn't" {
  set_time_limit(120s)
  endings: List<(List<Text>, Text)> = [
    (["Play for stars"], "Paris"),
    (["Close the lid", "Skip to the verdict", "Play for stars"], "Paris"),
    (["Kyoto, 0 of 3 stars"], "Kyoto"),
    (["reload"], "Paris"),
  ]
  (steps, city) = each(endings)
  tab = open_game()
  rehearsed = her_pose(tab)
  rehearse(tab, ["Spine: Left", "Paris, 0 of 3 stars"])
  expect heading(tab) == "Rehearsal"
  take_steps(tab, steps)
  expect heading(tab) == "Study her pose" and her_pose(tab) != rehearsed
  expect current_city(tab) == "{city}, 0 of 3 stars"
  build(tab, [])
  expect positions(tab) == "-, -, -, -, -, -, -" and not can_see_her(tab)
}

// The count, and then any hint, as a screen reader is told them.
fn help(tab: BrowserTab) -> Text {
  tab.texts(css(".panel [role=status]")).filter(line => line != "").join(" | ")
}

fn hint(tab: BrowserTab) -> Text {
  tab.click("Hint")
  help(tab)
}

test "after a miss, hints lead through the wrong joints in order" {
  set_time_limit(120s)
  tab = open_game()
  submit(tab, ["Spine: Left", "Left hip: Out", "Right knee: Folded"])
  rehearse(tab, [])
  expect positions(tab) == "Left, -, -, Out, -, -, Folded" and tab.is_disabled("Undo")
  expect help(tab) == "5 joints differ"
  expect hint(tab) == "5 joints differ | Spine: wrong bend."
  for _ in 0..2 {
    expect hint(tab) == "5 joints differ | Spine: wrong bend. Hers: back."
  }

  tab.click("Spine: Back")
  expect help(tab) == "4 joints differ"
  expect hint(tab) == "4 joints differ | Left elbow: forgotten."
  tab.click("Left elbow: To head")
  expect hint(tab) == "3 joints differ | Left hip: sides swapped."
}

test "a mirror image is called one, and swapping sides mends it in one step" {
  tab = open_game()
  rehearse(tab, [])
  tab.press("p")
  expect help(tab) == "3 joints differ"
  for bend in ["Spine: Back", "Right elbow: To head", "Left hip: Out"] { tab.click(bend) }
  for _ in 0..2 {
    expect hint(tab) == "4 joints differ | It's a mirror image. Try swapping sides."
  }

  tab.click("Swap sides")
  expect help(tab) == "Every joint matches" and tab.is_disabled("Hint")
  tab.click("Undo")
  expect help(tab) == "4 joints differ" and tab.is_enabled("Hint")
}

test "a lean is given as a lean, in the list of mistakes and in a hint" {
  tab = open_game("/?city=paris&pose=41", calm_device)
  build(tab, ["Spine: Right", "Left elbow: Forward", "Right elbow: Forward"])
  tab.click("Close the lid")
  expect heading(tab) == "A mirror image!" and tab.texts(css(".mistakes strong")) == ["Spine"]
  expect tab.texts(css(".mistakes small")) == ["Hers: leaning left. Yours: leaning right."]

  rehearse(tab, ["Spine: Back", "Hint"])
  expect hint(tab) == "1 joint differs | Spine: wrong bend. Hers: leaning left."
  tab.click("Close the lid")
  expect tab.is_visible("1 joint is wrong. The dotted lines show what she did.")
}

test "a mirror image with an extra bend isn't called one" {
  tab = open_game()
  rehearse(tab, ["Spine: Back", "Right elbow: To head", "Left hip: Out", "Left knee: Folded"])
  expect hint(tab) == "5 joints differ | Left elbow: sides swapped."
  tab.click("Swap sides")
  expect hint(tab) == "1 joint differs | Right knee: extra bend."
}

test "Undo and Reset clear a hint, and a press that changes nothing doesn't" {
  tab = open_game()
  rehearse(tab, ["Spine: Forward", "Hint", "Spine: Forward", "Swap sides"])
  expect help(tab) == "3 joints differ | Spine: wrong bend."
  tab.click("Reset")
  expect help(tab) == "3 joints differ"
  expect hint(tab) == "3 joints differ | Spine: forgotten."
  tab.click("Undo")
  expect help(tab) == "3 joints differ"
  tab.click("Undo")
  expect tab.is_disabled("Undo")
}

test "saved stars outlast a rehearsal, and the next try for stars gets no help" {
  set_time_limit(120s)
  saved = `{"stars_by_city":{"paris":3}}`
  tab = open_game(saved: [("tour", saved)])
  expect tab.is_visible("3 of 24 stars")
  rehearse(tab, ["Spine: Left", "Hint"])
  hear_verdict(tab)
  expect current_city(tab) == "Paris, 3 of 3 stars" and tab.stored(:local, "tour") == saved

  tab.click("Play for stars")
  expect tab.texts(css(".panel button")) == ["Rehearse this pose", "Drop the curtain"]
  build(tab, [])
  expect help(tab) == "You've bent 0 joints. She bent 3." and not can_see_her(tab)
  expect tab.texts(css("footer button")) == ["Peek (1 free)", "Undo", "Reset", "Close the lid"]
  expect tab.is_visible("3 of 24 stars") and not tab.name_of(css("canvas")).contains("Spine")
}

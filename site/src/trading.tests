import test_tabs { css, open_tab, wait }
import ./helpers {
  begin_shift, caption, drawn, hearts, listed, listed_wishes, mood, open_paused, pick, pick_limb,
  picked_limb, propose, trade, verdict,
}

with test_tabs

test "Tansy comforts Odo with a wing" {
  tab = open_tab("/")
  tab.click("Trade it")
  expect tab.texts(css(".trade h2")) == ["“There, there,” Tansy would say to Odo"]
  expect verdict(tab) == "Choose a limb for Odo to give for Flit." and tab.is_disabled("Swap")
  tab.click("Flop")
  expect verdict(tab) == "Both agree. Odo will catch Flit’s cheery mood."
  tab.click("Swap")
  wait(5s)
  expect caption(tab)
    == "“There, there,” says Tansy to Odo, by trading Flit for Flop. "
      + "Odo catches Flit’s good cheer."
  expect listed(tab) == ["Noodle", "Drizzle", "Flip", "Flit"] and drawn(tab, "odo") == listed(tab)
  expect picked_limb(tab) == "Flit"
  expect drawn(tab, "tansy") == ["Flop", "Snip", "Tiptoe", "Lanky"]
}

test "a listener catches the mood that the gift had before the trade's own drop" {
  tab = open_paused()
  pick(tab, "Brack")
  pick_limb(tab, "Clip")
  for _ in 0..2 { tab.click("Drum") }
  limb_mood = css(".picked-limb .mood")
  expect tab.texts(limb_mood) == ["calm"]
  trade(tab, "Brack", "Clip", "Wimple", "Stomp")
  expect caption(tab).ends_with("Wimple settles into Clip’s calm.")
  expect picked_limb(tab) == "Clip" and tab.texts(limb_mood) == ["grumpy"]
  expect hearts(tab, "Wimple") == 2 and mood(tab) == "calm"
  expect hearts(tab, "Brack") == 1
}

test "a grumpy gift still earns hearts, and a glum one settles an apology but earns none" {
  tab = open_paused()
  trade(tab, "Brack", "Pinch", "Odo", "Drizzle")
  expect caption(tab).starts_with("“There, there,”")
  expect caption(tab).ends_with("Odo catches Pinch’s temper.")
  expect hearts(tab, "Odo") == 1 and mood(tab) == "grumpy"
  expect hearts(tab, "Brack") == 1 and hearts(tab, "Wimple") == 1

  trade(tab, "Brack", "Drizzle", "Wimple", "Sigh")
  expect caption(tab).starts_with("“I’m sorry,”")
  expect caption(tab).ends_with("It was kindly meant, but Drizzle leaves Wimple glum.")
  expect hearts(tab, "Brack") == 1 and hearts(tab, "Wimple") == 1
  expect listed_wishes(tab) == ["Help Tansy comfort Wimple", "Feed Tansy"]
}

test "a trade that would starve somebody can't be made, and the dialog says who and why" {
  tab = open_tab("/")
  propose(tab, "Tansy", "Snip", "Odo", "Flop")
  expect verdict(tab) == "Tansy won’t agree, since it would have no arm that can pick berries."
  expect tab.texts(css(".reach"))
    == ["Leg 3 + arm 0 = reach 3 (needs 4)", "Leg 1 + arm 3 = reach 4 (needs 4)"]
  expect tab.is_disabled("Swap")
  expect tab.texts(css(".refused b")) == ["Snip", "Flip", "Flop"]

  tab.click("Trade with Brack")
  tab.click("Knuckles")
  expect verdict(tab) == "Brack won’t agree, since it would fall 1 notch short of the berries."
  tab.click("Pinch")
  expect not tab.is_disabled("Swap")
}

test "a creature won't trade or lend the only leg that it can stand on, or move it to an arm" {
  tab = open_paused()
  trade(tab, "Odo", "Flip", "Wimple", "Sigh")
  propose(tab, "Odo", "Flop", "Tansy", "Flit")
  expect verdict(tab) == "Odo won’t agree, since it would have no leg to stand on."
  expect tab.is_disabled("Swap") and tab.is_disabled("Lend")
  tab.click("Never mind")

  begin_shift(tab, "Odo", "Flop")
  expect tab.texts(css(".sockets p")) == List.filled(2, "Odo would have no leg to stand on.")
  expect tab.is_disabled("Left arm, with Noodle") and tab.is_disabled("Right arm, with Drizzle")
  expect not tab.is_disabled("Left leg, with Sigh")
}

test "turning to another friend drops the limb that was chosen from the last one" {
  tab = open_tab("/")
  propose(tab, "Tansy", "Flit", "Odo", "Flop")
  tab.click("Trade with Mossop")
  expect verdict(tab) == "Choose a limb for Mossop to give for Flit." and tab.is_disabled("Swap")
}

test "a trade that's called off changes nothing" {
  tab = open_tab("/")
  propose(tab, "Tansy", "Flit", "Odo", "Flop")
  tab.press("escape")
  expect tab.count(css(".trade")) == 0 and listed(tab) == ["Flit", "Snip", "Tiptoe", "Lanky"]
}

test "a limb that another tab trades away is no longer on offer" {
  (first, second) = (open_tab("/"), open_tab("/"))
  propose(first, "Tansy", "Flit", "Odo", "Flop")
  trade(second, "Tansy", "Flit", "Wimple", "Sigh")
  expect verdict(first) == "Choose a limb for Tansy to give for Flop." and first.is_disabled("Swap")
}

test "the dialog says so when nothing could be given for a limb" {
  tab = open_tab("/")
  trade(tab, "Odo", "Drizzle", "Tansy", "Flit")
  pick(tab, "Odo")
  tab.click("Trade it")
  tab.click("Trade with Brack")
  expect tab.texts(css(".refused b")) == ["Pinch", "Knuckles", "Clip", "Clop"]
  expect verdict(tab)
    == "Whatever Brack gave for Noodle, somebody couldn’t reach the berries. Try another limb or friend."
}

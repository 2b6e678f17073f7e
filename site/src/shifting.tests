// Moving a limb to another of its wearer's sockets, as the player does it and sees it.
import test_tabs { BrowserTab, css, open_blank_tab, open_tab, wait }
import ./helpers {
  begin_shift, caption, diary, drawn, fill_tansys_hearts, lend, listed, mood, open_paused,
  out_of_date, pick, pick_limb, picked_limb, pips, practice_digging, save_unheard, saved_yard,
  shift, skills, start_over, trade,
}
import ./rules/yard { Yard }

with test_tabs

// Each socket that's offered, followed by its limb.
fn offers(tab: BrowserTab) -> List<Text> { tab.texts(css(".sockets :is(b, span)")) }

fn reasons(tab: BrowserTab) -> List<Text> { tab.texts(css(".sockets p")) }

test "a moved limb keeps its practice, its moods and its one stay, and all that outlasts a reload" {
  tab = open_paused()
  practice_digging(tab, "Mitten")
  shift(tab, "Mossop", "Mitten", "Left leg")
  expect picked_limb(tab) == "Mitten"
  wait(5s)
  if each(false, true) {
    tab.reload()
    pick(tab, "Mossop")
    pick_limb(tab, "Mitten")
  }

  told = "Mossop moves Mitten to its left leg, and Muffin to its right arm."
  expect caption(tab) == told and diary(tab)[0] == told
  expect listed(tab) == ["Old Stick", "Muffin", "Mitten", "Welly"]
  expect drawn(tab, "mossop") == listed(tab)
  expect mood(tab) == "calm" and pips(tab, "belly") == 1 and pips(tab, "hearts") == 1
  expect skills(tab)[0] == "6 · handy"
  expect tab.texts(css(".chores small"))[0] == "Needs a new wearer to learn more"

  tab.click("Biography")
  expect tab.texts(css(".drops b")) == ["0", "5", "0", "0"] and tab.count(css(".chapters li")) == 1
  expect tab.is_visible("A paw, now serving as Mossop’s left leg.")
  tab.click("Next limb")
  expect tab.is_visible("A paw, now serving as Mossop’s right arm.")
  expect tab.count(css(".chapters li")) == 1
}

test "a hoof that's moved to a leg lets its wearer trade for a shorter arm" {
  tab = open_paused()
  trade(tab, "Odo", "Drizzle", "Brack", "Clop")
  shift(tab, "Odo", "Clop", "Right leg")
  expect listed(tab) == ["Noodle", "Flop", "Flip", "Clop"]
  trade(tab, "Odo", "Noodle", "Wimple", "Dainty")
  pick(tab, "Odo")
  expect listed(tab) == ["Dainty", "Flop", "Flip", "Clop"]
}

test "a creature with an empty belly can move a limb, and stays as it was" {
  tab = open_paused()
  tab.click("Climb")
  shift(tab, "Tansy", "Flit", "Right arm")
  expect listed(tab) == ["Snip", "Flit", "Tiptoe", "Lanky"]
  expect mood(tab) == "grumpy" and pips(tab, "belly") == 0 and skills(tab)[1] == "2 · clumsy"
  tab.click("Feed")
  expect tab.texts(css(".chores small"))[1] == "2 lessons of +2 left with Tansy"
}

test "sixteen moves make a day, and change nothing but what the night does" {
  tab = open_paused()
  for turn in 0..16 {
    shift(tab, "Wimple", "Boing", ["Right leg", "Left leg"][turn % 2])
  }

  expect tab.is_visible("Day 2, morning") and diary(tab).size == 16
  expect listed(tab) == ["Dainty", "Sigh", "Boing", "Stomp"]
  expect pips(tab, "belly") == 3 and pips(tab, "hearts") == 1
  expect tab.is_visible("Help Brack apologize to Wimple")
  tab.click("Biography")
  expect tab.texts(css(".drops b")) == ["2", "0", "0", "0"] and tab.count(css(".chapters li")) == 1
}

test "a baby copies its parent's limbs where they are now, and can move its own" {
  tab = open_paused()
  fill_tansys_hearts(tab)
  shift(tab, "Tansy", "Flop", "Left leg")
  tab.click("Bud")
  pick(tab, "Pip")
  expect listed(tab) == ["Tiptoe II", "Snip II", "Flop II", "Lanky II"]
  shift(tab, "Pip", "Snip II", "Left arm")
  expect listed(tab) == ["Snip II", "Tiptoe II", "Flop II", "Lanky II"]
  pick(tab, "Tansy")
  expect listed(tab) == ["Tiptoe", "Snip", "Flop", "Lanky"]
}

test "a move that would leave its wearer short of the berries is refused, with the reason" {
  tab = open_paused()
  begin_shift(tab, "Tansy", "Snip")
  expect reasons(tab) == List.filled(2, "Tansy would have no arm that can pick berries.")
  expect tab.is_disabled("Left leg, with Tiptoe") and not tab.is_disabled("Left arm, with Flit")
  tab.click("Never mind")
  begin_shift(tab, "Brack", "Clop")
  expect reasons(tab) == ["Brack would fall 1 notch short of the berries."]
  expect tab.is_disabled("Right arm, with Knuckles") and tab.count(css(".sockets :disabled")) == 1
}

test "a loan keeps its two limbs in their sockets, and its creatures fed, and the dialog says why" {
  tab = open_paused()
  lend(tab, "Odo", "Noodle", "Tansy", "Flit")
  held = "so it stays in its socket until the loan is given back."
  begin_shift(tab, "Tansy", "Noodle")
  expect reasons(tab) == List.filled(3, "Noodle is on loan, {held}")
  expect tab.count(css(".sockets :disabled")) == 3
  tab.press("escape")
  begin_shift(tab, "Odo", "Flip")
  expect reasons(tab)
    == ["Flit is a stand-in, {held}", "Odo would have no arm that can pick berries."]
  tab.press("escape")
  begin_shift(tab, "Tansy", "Tiptoe")
  expect reasons(tab) == [
    "Noodle is on loan, {held}",
    "Once the loan is given back, Tansy would have no arm that can pick berries.",
  ]

  tab.click("Right leg, with Lanky")
  expect tab.is_visible("It falls due in 15 moments.")
  tab.click("Give it back")
  expect listed(tab) == ["Flit", "Snip", "Lanky", "Tiptoe"]
}

test "of two windows that make the same move, the second says that the yard has just changed" {
  (first, second) = (open_paused(), open_tab("/", browser: "frozen"))
  begin_shift(first, "Brack", "Pinch")
  begin_shift(second, "Brack", "Pinch")
  first.click("Right arm, with Knuckles")
  save_unheard(second, saved_yard(first))
  second.click("Right arm, with Knuckles")
  expect second.is_visible(out_of_date) and not first.is_visible(out_of_date)
  for tab in [first, second] {
    expect listed(tab) == ["Knuckles", "Pinch", "Clip", "Clop"] and picked_limb(tab) == "Pinch"
    expect diary(tab).size == 1
  }
}

test "a window that's out of date won't change places with a limb that it didn't show" {
  tab = open_paused()
  begin_shift(tab, "Odo", "Noodle")
  var newer = Yard()
  newer.shift(:odo, :left_leg, :right_leg)
  save_unheard(tab, newer)
  tab.click("Left leg, with Flip")
  expect tab.is_visible(out_of_date) and saved_yard(tab) == newer
}

test "a window that hears of a move offers what's there now, or gives up if its own limb has gone" {
  (tab, other) = (open_paused(), open_tab("/"))
  begin_shift(tab, "Brack", "Pinch")
  shift(other, "Brack", "Clip", "Right leg")
  expect offers(tab) == ["Right arm", "Knuckles", "Left leg", "Clop", "Right leg", "Clip"]
  expect not tab.is_visible(out_of_date)

  shift(other, "Brack", "Pinch", "Right arm")
  expect tab.count(css("dialog")) == 0 and tab.is_visible(out_of_date)
  shift(other, "Brack", "Pinch", "Left arm")
  expect tab.count(css("dialog")) == 0 and diary(tab).size == 3
}

test "the dialog gives up if its baby is gone, because another window has started a new yard" {
  (tab, other) = (open_paused(), open_tab("/"))
  fill_tansys_hearts(tab)
  tab.click("Bud")
  begin_shift(tab, "Pip", "Flop II")
  if each(true, false) {
    start_over(other)
  } else {
    save_unheard(tab, Yard())
    tab.click("Right arm, with Snip II")
  }

  expect tab.count(css("dialog")) == 0 and tab.is_visible(out_of_date)
  expect tab.count(css(".picture .limb")) == 20 and diary(tab) == []
}

test "on a phone the three other sockets are offered, and Never mind or Escape changes nothing" {
  tab = open_paused()
  tab.resize(360, 740)
  begin_shift(tab, "Odo", "Flip")
  expect offers(tab) == ["Left arm", "Noodle", "Right arm", "Drizzle", "Right leg", "Flop"]
  for target in ["html", "dialog", ".care", ".limb-buttons"] {
    expect not tab.overflows_horizontally(css(target))
  }

  for box in tab.bounding_boxes(css("dialog, dialog *")) {
    expect 0.0 <= box.x <= 360.0 - box.width and 0.0 <= box.y <= 740.0 - box.height
  }

  if each(true, false) { tab.click("Never mind") } else { tab.press("escape") }
  expect tab.count(css("dialog")) == 0 and diary(tab) == []
  expect listed(tab) == ["Noodle", "Drizzle", "Flip", "Flop"] and picked_limb(tab) == "Flip"
}

test "Move it shares one row with Trade it and Biography, on a laptop or a phone" {
  tab = open_paused()
  tab.resize(each(1366, 360), 768)
  row = tab.bounding_box(css(".limb-buttons"))
  expect row.height == tab.bounding_box("Feed").height
  for label in ["Trade it", "Move it", "Biography"] {
    box = tab.bounding_box(label)
    expect box.y == row.y and box.x + box.width <= row.x + row.width + 0.5
    expect not tab.overflows_horizontally(label)
  }
}

test "a limb can be moved by the keys alone, and the focus comes back to Move it" {
  tab = open_paused()
  pick(tab, "Odo")
  tab.press_in("Move it", "enter")

  // Measuring takes the test to Chromium, which has its own way of choosing the first focus.
  expect not tab.overflows_horizontally(css("dialog"))
  expect tab.is_focused("Right arm, with Drizzle")
  tab.press("tab")
  tab.press("enter")
  expect listed(tab) == ["Flip", "Drizzle", "Noodle", "Flop"] and tab.is_focused("Move it")
}

test "a limb can be moved by a finger" {
  tab = open_blank_tab()
  tab.add_touch_screen()
  tab.resize(360, 740)
  tab.visit("/")
  expect tab.bounding_box("Biography").y == tab.bounding_box("Trade it").y
  tab.tap("Move it")
  tab.tap("Right leg, with Lanky")
  expect listed(tab) == ["Lanky", "Snip", "Tiptoe", "Flit"]
}

test "the creatures wait while the player is choosing, and then go on" {
  tab = open_tab("/")
  tab.click("Move it")
  wait(5m)
  expect tab.stored(:local, "yard") is none
  tab.click("Never mind")
  wait(31s)
  expect saved_yard(tab).moment == 1
}

test "How it works mentions moving" {
  tab = open_tab("/")
  tab.click("How it works")
  expect tab.has_text(css(".guide"), "Press “Move it,” and a creature moves a limb")
}

import test_tabs { css, open_tab, wait }
import ./helpers {
  ask_to_start_over, caption, drawn, fill_tansys_hearts, hearts, listed, listed_wishes, mood,
  old_yard, open_paused, open_with, pick, pick_limb, picked_creature, picked_limb, pips,
  practice_digging, saved_yard, skills, start_over, trade,
}
import ./rules/cast { Chore, Pattern }

with test_tabs

test "five creatures are drawn, each in its own four limbs" {
  tab = open_tab("/")
  expect tab.count(css(".picture .figure")) == 5 and tab.count(css(".picture .limb")) == 20
  expect drawn(tab, "odo") == ["Noodle", "Drizzle", "Flip", "Flop"]
}

test "the first game in README.md goes as it's shown" {
  tab = open_paused()
  if each(false, true) {
    tab.click("Wait a moment")
    start_over(tab)
  }

  tab.click("Feed Tansy")
  expect pips(tab, "belly") == 4

  for button in ["Help Tansy comfort Odo", "Flit", "Flop", "Swap"] { tab.click(button) }
  expect caption(tab).ends_with("Odo catches Flit’s good cheer.")

  practice_digging(tab, "Mitten")
  expect skills(tab)[0] == "6 · handy" and tab.count(css(".shelf .found")) == 2

  for button in ["Trade it", "Trade with Brack", "Pinch", "Lend"] { tab.click(button) }
  expect picked_creature(tab) == "Brack" and picked_limb(tab) == "Mitten"

  tab.click("Live the dream")
  wait(2s)
  expect caption(tab).starts_with("A dream comes true!")
  expect tab.count(css(".picture .pennant")) == 1

  tab.click("Give it back")
  expect caption(tab).starts_with("“Thank you,” says Brack") and hearts(tab, "Brack") == 1
}

test "a creature is picked from the roster, or by its body or a limb in the picture" {
  tab = open_tab("/")
  pick(tab, "Brack")
  expect listed(tab) == ["Pinch", "Knuckles", "Clip", "Clop"]
  expect mood(tab) == "grumpy"
  tab.click(css(".picture [data-who=odo] .body"))
  expect picked_creature(tab) == "Odo"
  tab.click(css(".picture [data-limb=Stomp]"))
  expect picked_creature(tab) == "Wimple"
  expect picked_limb(tab) == "Stomp"
}

test "a meal fills the belly, and is still there after a reload" {
  tab = open_tab("/")
  expect pips(tab, "belly") == 1
  tab.click("Feed")
  expect caption(tab) == "Tansy stretches up to the berries, and eats until full."
  tab.reload()
  expect pips(tab, "belly") == 4 and tab.is_disabled("Full")
}

// No claim follows a press on the card as far as the rules, so this tries every limb.
test "a chore's button teaches the picked limb that chore, and no other limb" {
  tab = open_tab("/")
  pattern = each(Pattern.all)
  (id, chore) = (Int(pattern), Chore.all[Int(pattern) % 3])
  pick(tab, pattern.grower.title)
  pick_limb(tab, pattern.title)
  tab.click(chore.verb)
  for other, limb in saved_yard(tab).troupe.limbs {
    known = Chore.all.filter(it => limb.practice(it) > 0)
    expect known == Chore.all.filter(it => other == id and it == chore)
  }
}

test "practice stays in the limb that did the work, and goes where it goes" {
  tab = open_tab("/")
  pick(tab, "Mossop")
  pick_limb(tab, "Mitten")
  for _ in 0..3 { tab.click("Dig") }
  expect caption(tab).starts_with("Mossop digs a tidy hole, and Mitten keeps the practice (+2).")
  tab.click("Drum")
  expect skills(tab) == ["6 · handy", "0 · untried", "1 · clumsy"]
  expect tab.count(css("[data-chore=dig] .filled")) == 6
  expect tab.texts(css(".chores small")) == [
    "Needs a new wearer to learn more",
    "Mossop is too hungry to work",
    "Mossop is too hungry to work",
  ]
  expect tab.is_disabled("Dig") and tab.is_disabled("Drum")

  trade(tab, "Mossop", "Mitten", "Wimple", "Sigh")
  pick(tab, "Mossop")
  expect skills(tab) == ["0 · untried", "0 · untried", "0 · untried"]
  expect tab.count(css(".outfit .talents span")) == 0
  pick(tab, "Wimple")
  tab.click("Dig")
  expect tab.texts(css(".outfit .talents span")) == ["7", "1"]
  expect tab.count(css(".picture .medal")) == 1
    and tab.count(css("[data-who=wimple] .medal.handy")) == 1
  expect skills(tab) == ["7 · handy", "0 · untried", "1 · clumsy"]
  expect tab.texts(css(".chores small")) == [
    "2 lessons of +1 left with Wimple",
    "3 lessons of +1 left with Wimple",
    "3 lessons of +2 left with Wimple",
  ]
}

test "a baby buds with copies of the borrowed limbs, and of their practice" {
  tab = open_tab("/")
  expect tab.is_disabled("Bud") and pips(tab, "hearts") == 1
  fill_tansys_hearts(tab)
  expect pips(tab, "hearts") == 3
  tab.click("Climb")
  tab.click("Bud")
  expect pips(tab, "hearts") == 0 and tab.is_disabled("Bud")
  expect listed(tab) == ["Flop", "Snip", "Tiptoe", "Lanky"] and skills(tab)[1] == "2 · clumsy"

  wait(5s)
  pick(tab, "Pip")
  expect listed(tab) == ["Flop II", "Snip II", "Tiptoe II", "Lanky II"]
  expect drawn(tab, "pip") == listed(tab) and skills(tab)[1] == "2 · clumsy"
  expect tab.is_visible("Budded from Tansy")
  tab.click("Biography")
  expect tab.count(css(".chapters li")) == 5 and tab.count(css(".chapters .inherited")) == 4
  expect tab.is_visible("Budded on Pip, when Tansy had a baby. It’s a copy of Flop.")
}

test "each wish has a button that sees to it, and goes once it's met" {
  tab = open_tab("/")
  expect listed_wishes(tab)
    == ["Help Tansy comfort Odo", "Help Brack apologize to Wimple", "Feed Tansy"]
  expect tab.count(css("[data-resident=odo] .gloom")) == 1 and tab.count(css(".thought")) == 2
  tab.click("Feed Tansy")
  tab.click("Help Brack apologize to Wimple")
  expect tab.texts(css(".trade h2")) == ["“I’m sorry,” Brack would say to Wimple"]
  tab.click("Clip")
  tab.click("Stomp")
  tab.click("Swap")
  trade(tab, "Tansy", "Flit", "Odo", "Flop")
  wait(5s)
  expect tab.count(css(".minds button")) + tab.count(css(".gloom")) + tab.count(css(".thought"))
    == 0
  expect tab.is_visible("Nothing at all. It’s a good moment to teach a chore.")
}

test "a wish to bud is met by its own button" {
  tab = open_tab("/")
  fill_tansys_hearts(tab)
  pick(tab, "Brack")
  tab.click("Let Tansy bud")
  pick(tab, "Pip")
  expect tab.is_visible("Budded from Tansy") and not tab.is_visible("Let Tansy bud")
}

test "a keepsake turns up in the yard, on the shelf and in its finder's biography, just once" {
  tab = open_tab("/")
  expect tab.count(css(".picture .keepsake")) == 0
  pick(tab, "Mossop")
  tab.click("Dig")
  expect caption(tab).contains("Up comes a spare button!")
  pick_limb(tab, "Mitten")
  for _ in 0..3 { tab.click("Dig") }
  wait(5s)
  expect tab.texts(css(".shelf .found b")) == ["a spare button", "a teapot, still warm"]
  expect tab.texts(css(".shelf .found small"))
    == ["Old Stick, on Mossop, day 1", "Mitten, on Mossop, day 1"]
  expect tab.has_text(css(".tally"), "2 of 12 found.") and tab.count(css(".picture .keepsake")) == 2
  tab.click(css(".shelf button", text: "Mitten"))
  expect tab.texts(css(".find")) == ["On day 1 it found a teapot, still warm."]
}

test "a new yard is only started once the player is sure, and other tabs follow" {
  (tab, other) = (open_tab("/"), open_tab("/"))
  fill_tansys_hearts(tab)
  tab.click("Bud")
  pick(other, "Pip")
  other.click("Trade it")

  ask_to_start_over(tab)
  tab.click("Keep this one")
  expect tab.count(css(".roster [role=tab]")) == 6
  tab.click("Start a new yard")
  tab.click("Start over")
  expect tab.count(css("dialog")) == 0 and listed(tab) == ["Flit", "Snip", "Tiptoe", "Lanky"]
  expect other.count(css("dialog")) == 0 and other.count(css(".picture .figure")) == 5
  expect picked_creature(other) == "Mossop"

  // The trade that was being arranged for the old Pip doesn't come back with the new one.
  fill_tansys_hearts(tab)
  tab.click("Bud")
  expect other.count(css(".picture .figure")) == 6 and other.count(css("dialog")) == 0
}

test "the game goes on if the browser can't save it" {
  tab = open_tab("/")
  tab.set_storage_full(true)
  tab.click("Feed")
  tab.click("Climb")
  expect pips(tab, "belly") == 3 and skills(tab)[1] == "2 · clumsy"
}

test "the clock goes round in sixteen moments" {
  tab = open_tab("/")
  var times = List<Text>()
  for _ in 0..4 {
    for _ in 0..5 { tab.click("Wait a moment") }
    times.append(tab.texts(css(".clock")))
  }

  expect times == ["Day 1, afternoon", "Day 1, afternoon", "Day 1, night", "Day 2, morning"]
}

test "a full yard and its dialogs fit a phone" {
  tab = open_with(old_yard(200))
  tab.resize(360, 740)
  expect not tab.overflows_horizontally(css("html"))
  expect not tab.overflows_horizontally(css(".album [role=tablist]"))
  for button in ["Trade it", "Move it", "Biography", "How it works"] {
    tab.click(button)
    expect not tab.overflows_horizontally(css("dialog"))
    tab.press("escape")
  }
}

test "random clicking breaks nothing" {
  set_time_limit(120s)
  tab = open_with(old_yard(60))
  tab.run_random_steps(150)
  expect tab.count(css(".picture .limb")) == 4 * tab.count(css(".picture .figure"))
}

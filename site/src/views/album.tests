import test_tabs { css, open_tab, role }
import ../helpers { fill_tansys_hearts, old_yard, open_with, pick, trade }

with test_tabs

test "the register has each limb once, with its wearer and its practice" {
  tab = open_tab("/")
  pick(tab, "Odo")
  tab.click("Drum")
  tab.click("Dig")
  trade(tab, "Odo", "Noodle", "Wimple", "Dainty")
  trade(tab, "Mossop", "Mitten", "Wimple", "Sigh")
  tab.click(role(:tab, "Every limb"))
  expect tab.count(css(".limb-name")) == 20
  tab.type(css(".album input[type=search]"), "noodle")
  expect tab.texts(css(".album tbody td"))
    == ["Noodle", "tentacle", "Wimple", "glum", "1", "0", "2", "2"]
  tab.click(css(".limb-name"))
  expect tab.is_visible("The life of Noodle")
}

test "the register has each chore's practice in its own column" {
  tab = open_tab("/")
  pick(tab, "Mossop")
  for chore in ["Dig", "Dig", "Climb", "Feed", "Drum", "Drum"] { tab.click(chore) }
  tab.click(role(:tab, "Every limb"))
  tab.type(css(".album input[type=search]"), "old stick")
  expect tab.texts(css(".album tbody td"))
    == ["Old Stick", "twig", "Mossop", "calm", "4", "1", "2", "1"]
}

test "a copy's wearers don't include the original's" {
  tab = open_tab("/")
  fill_tansys_hearts(tab)
  tab.click("Bud")
  tab.click(role(:tab, "Every limb"))
  tab.type(css(".album input[type=search]"), "flop")
  expect tab.texts(css(".limb-name")) == ["Flop", "Flop II"]
  expect tab.texts(css(".album tbody td:last-child")) == ["2", "1"]
}

test "the diary has the latest happening first" {
  tab = open_tab("/")
  tab.click(role(:tab, "Diary"))
  expect tab.is_visible("Nothing has happened yet. Give them a moment.")
  for name in ["Tansy", "Odo"] {
    pick(tab, name)
    tab.click("Feed")
  }

  expect tab.texts(css(".diary span")) == [
    "Odo stretches up to the berries, and eats until full.",
    "Tansy stretches up to the berries, and eats until full.",
  ]
}

test "a long life fills the yard, the shelf and the diary" {
  tab = open_with(old_yard(900))
  expect tab.count(css(".picture .figure")) == 10 and tab.count(css(".picture .limb")) == 40
  expect tab.is_visible("You’ve found all 12. Nobody could have done it alone.")
  tab.click(role(:tab, "Diary"))
  expect tab.count(css(".diary li")) == 60
}

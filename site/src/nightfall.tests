// What the night does to whoever took part in the day's last happening.
import test_tabs { BrowserTab, css }
import ./helpers {
  caption, fill_tansys_hearts, lend, listed, listed_wishes, open_paused, pick, pick_limb, pips,
  propose, shift, trade, verdict,
}

with test_tabs

fn pass_time(tab: BrowserTab, moments: Int) {
  for _ in 0..moments {
    pick(tab, "Wimple")
    is_left = listed(tab)[2] == "Boing"
    shift(tab, "Wimple", "Boing", if is_left { "Right leg" } else { "Left leg" })
  }
}

fn mood_and_belly(tab: BrowserTab, who: Str) -> Text {
  pick(tab, who)
  "{tab.texts(css(".care h2 + .mood")).join("")} {pips(tab, "belly")}"
}

test "hungry Tansy catches Mitten's calm at nightfall, by a swap or a loan" {
  set_time_limit(120s)
  tab = open_paused()
  pass_time(tab, 15)
  propose(tab, "Mossop", "Mitten", "Tansy", "Flit")
  expect verdict(tab) == "Both agree. Tansy will catch Mitten’s calm mood."
  tab.click(each("Swap", "Lend"))
  for _ in 0..2 {
    expect tab.is_visible("Day 2, morning")
    expect caption(tab).ends_with("Tansy settles into Mitten’s calm.")
    expect mood_and_belly(tab, "Tansy") == "calm 0" and pips(tab, "hearts") == 1
    expect mood_and_belly(tab, "Mossop") == "calm 3" and mood_and_belly(tab, "Odo") == "glum 2"
    tab.reload()
  }
}

test "the night still makes a hungry speaker grumpy" {
  set_time_limit(120s)
  tab = open_paused()
  pass_time(tab, 15)
  trade(tab, "Tansy", "Flit", "Mossop", "Mitten")
  expect mood_and_belly(tab, "Mossop") == "cheery 3" and mood_and_belly(tab, "Tansy") == "grumpy 0"
}

test "a meal at nightfall loses a pip to the night" {
  set_time_limit(120s)
  tab = open_paused()
  pass_time(tab, 15)
  tab.click("Feed Tansy")
  expect tab.is_visible("Day 2, morning") and mood_and_belly(tab, "Tansy") == "cheery 3"
  tab.click("Feed")
  expect mood_and_belly(tab, "Tansy") == "cheery 4"
}

test "a baby that buds at nightfall is born on that day, and the night tells on it and its parent" {
  set_time_limit(120s)
  tab = open_paused()
  fill_tansys_hearts(tab)
  pass_time(tab, 12)
  pick(tab, "Tansy")
  tab.click("Bud")
  expect tab.is_visible("Day 2, morning")
  expect mood_and_belly(tab, "Tansy") == "grumpy 0" and pips(tab, "hearts") == 0
  expect mood_and_belly(tab, "Pip") == "cheery 1"
  expect tab.is_visible("Pip is still a baby, and too young to bud.")
  expect listed_wishes(tab) == ["Help Brack apologize to Wimple", "Feed Tansy", "Feed Pip"]
  pick_limb(tab, "Flop II")
  tab.click("Biography")
  expect tab.texts(css(".chapters h3")).last() == "With Pip from day 1"
}

test "a lender catches its limb's mood when that's given back at nightfall, until the next night" {
  set_time_limit(120s)
  tab = open_paused()
  lend(tab, "Tansy", "Flit", "Mossop", "Mitten")
  pass_time(tab, 14)
  pick(tab, "Mossop")
  tab.click("Give it back")
  expect tab.is_visible("Day 2, morning") and mood_and_belly(tab, "Tansy") == "cheery 0"
  pass_time(tab, 16)
  expect tab.is_visible("Day 3, morning") and mood_and_belly(tab, "Tansy") == "grumpy 0"
}

test "a save in which the night took a caught mood away still opens, as it was" {
  set_time_limit(120s)
  tab = open_paused()
  pass_time(tab, 15)
  trade(tab, "Mossop", "Mitten", "Tansy", "Flit")
  save = tab.stored(:local, "yard") else ""
  tab.store(:local, "yard", save.replace(`"calm","belly":0`, `"grumpy","belly":0`))
  tab.reload()
  expect tab.is_visible("Day 2, morning") and mood_and_belly(tab, "Tansy") == "grumpy 0"
}

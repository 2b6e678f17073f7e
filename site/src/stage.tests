import test_tabs { BrowserTab, css, open_tab, wait }
import ./helpers {
  drawn, fill_tansys_hearts, lend, listed, open_paused, pick, practice_digging, saved_yard, shift,
  start_over, trade,
}

with test_tabs

fn is_at(tab: BrowserTab, who: Str, place: Str) -> Bool {
  (tab.attribute(css(".resident[data-resident={who}]"), "style") else "").contains(place)
}

test "two friends walk to the rug in their old limbs, swap there, and go home" {
  tab = open_tab("/")
  trade(tab, "Tansy", "Flit", "Odo", "Flop")
  expect is_at(tab, "odo", "505px 509px") and is_at(tab, "tansy", "695px 509px")
  expect drawn(tab, "tansy")[0] == "Flit" and tab.count(css(".in-flight")) == 0
  wait(1s)
  expect drawn(tab, "tansy")[0] == "Flop" and tab.count(css(".in-flight")) == 2
  expect tab.texts(css(".saying")) == ["“There, there”"]
  wait(4s)
  expect is_at(tab, "odo", "165px 700px") and tab.count(css(".saying")) == 0
}

test "a creature walks to the rug as it was, juggles two limbs without a word, and goes home" {
  tab = open_tab("/")
  shift(tab, "Mossop", "Mitten", "Left leg")
  expect is_at(tab, "mossop", "600px 509px") and tab.count(css(".busy")) == 1
  expect drawn(tab, "mossop")[1] == "Mitten" and tab.count(css(".in-flight")) == 0
  wait(1s)
  expect drawn(tab, "mossop") == ["Old Stick", "Muffin", "Mitten", "Welly"]
  expect tab.count(css(".in-flight")) == 2 and tab.count(css(".saying")) == 0

  // Each sets out from the other's socket, and a shoulder is 40 above a hip.
  for (limb, start) in [("Mitten", "--from-y: -40"), ("Muffin", "--from-y: 40")] {
    expect (tab.attribute(css(".in-flight[data-limb={limb}]"), "style") else "").contains(start)
  }

  wait(4s)
  expect is_at(tab, "mossop", "295px 545px") and tab.count(css(":is(.busy, .in-flight)")) == 0
}

test "the limb that's drawn at work is the one that gains the practice" {
  tab = open_tab("/")
  pick(tab, "Odo")
  tab.click("Flip, Left leg")
  tab.click("Drum")
  wait(1s)
  expect tab.attribute(css(".at-work"), "data-limb") == "Flip"
  expect tab.texts(css(".gain")) == ["Flip +2"]
}

test "a scene that's cut short by another, or by a reload, loses nothing" {
  tab = open_tab("/")
  trade(tab, "Tansy", "Flit", "Odo", "Flop")
  tab.click("Feed")
  expect drawn(tab, "tansy")[0] == "Flop" and tab.count(css(".picture .limb")) == 20
  trade(tab, "Tansy", "Flop", "Wimple", "Sigh")
  tab.reload()
  expect drawn(tab, "tansy") == ["Sigh", "Snip", "Tiptoe", "Lanky"]
  expect listed(tab) == drawn(tab, "tansy")
}

test "a scene plays through with the sound on" {
  tab = open_tab("/")
  tab.click("Play sounds")
  tab.click("Drum")
  wait(1s)
  expect tab.texts(css(".gain")) == ["Flit +1"]
  tab.click("Mute")
  expect tab.is_visible("Play sounds")
}

test "a scene stops when another tab starts a new yard, so nobody is drawn in a limb that's gone" {
  (tab, other) = (open_tab("/"), open_tab("/"))
  fill_tansys_hearts(tab)
  tab.click("Bud")
  trade(tab, "Pip", "Flop II", "Wimple", "Sigh")
  expect tab.count(css(".picture .limb")) == 24 and tab.count(css(".busy")) == 2
  start_over(other)
  expect tab.count(css(".picture .limb")) == 20 and tab.count(css(".busy")) == 0
}

test "a name goes only while its creature is away from home, so a limb's sway doesn't hide it" {
  set_time_limit(120s)
  tab = open_tab("/")
  trade(tab, "Tansy", "Flit", "Odo", "Flop")
  expect tab.texts(css(".name-tag")).sorted() == ["Brack", "Mossop", "Wimple"]
  while saved_yard(tab).diary.last()?.happening is not some(:befell(:swayed(_, _, _))) {
    tab.click("Wait a moment")
  }

  for _ in 0..4 {
    expect tab.count(css(".busy")) == 1 and tab.count(css(".name-tag")) == 5
    wait(1s)
  }
}

test "a dream is acted out larger and for longer than a chore, with the borrowed limb at work" {
  tab = open_paused()
  practice_digging(tab, "Mitten")
  lend(tab, "Mossop", "Mitten", "Brack", "Pinch")
  tab.click("Live the dream")
  expect tab.count(css(".picture :is(.dreamland, .pennant)")) == 0
  for time in [1s, 4s] {
    wait(time)
    expect tab.count(css(".dreamland.dye-brack")) == 1 and tab.count(css(".picture .pennant")) == 1
    expect tab.attribute(css(".at-work"), "data-limb") == "Mitten"
      and is_at(tab, "brack", "scale: 1.5")
    expect tab.texts(css(".fanfare")) == ["A dream comes true!"]
  }

  wait(2s)
  expect tab.count(css(":is(.dreamland, .fanfare, .busy)")) == 0
    and is_at(tab, "brack", "600px 706px")
}

import test_tabs { css, open_tab }
import ./helpers { caption, drawn, listed, pick, pips }

with test_tabs

test "five creatures are drawn, each in its own four limbs" {
  tab = open_tab("/")
  expect tab.count(css(".picture .figure")) == 5 and tab.count(css(".picture .limb")) == 20
  expect drawn(tab, "odo") == ["Noodle", "Drizzle", "Flip", "Flop"]
}

test "a creature is picked from the roster, or by its body or a limb in the picture" {
  tab = open_tab("/")
  pick(tab, "Brack")
  expect listed(tab) == ["Pinch", "Knuckles", "Clip", "Clop"]
  expect tab.texts(css(".care h2 + .mood")) == ["grumpy"]
  tab.click(css(".picture [data-who=odo] .body"))
  expect tab.texts(css(".care h2")) == ["Odo"]
  tab.click(css(".picture [data-limb=Stomp]"))
  expect tab.texts(css(".care h2")) == ["Wimple"]
  expect tab.texts(css(".outfit [aria-pressed=true] b")) == ["Stomp"]
}

test "a meal fills the belly, and is still there after a reload" {
  tab = open_tab("/")
  expect pips(tab, "belly") == 1
  tab.click("Feed")
  expect caption(tab) == "Tansy stretches up to the berries, and eats until full."
  tab.reload()
  expect pips(tab, "belly") == 4 and tab.is_disabled("Full")
}

test "a second tab sees the same yard" {
  (first, second) = (open_tab("/"), open_tab("/"))
  first.click("Feed")
  expect pips(second, "belly") == 4
}

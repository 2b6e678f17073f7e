import test_tabs { css, open_tab }

with test_tabs

test "five creatures are drawn, each in its own four limbs" {
  tab = open_tab("/")
  expect tab.count(css(".figure")) == 5 and tab.count(css(".limb")) == 20
  expect tab.attribute(css("[data-who=odo] .limb:last-child"), "data-limb") == "Flop"
}

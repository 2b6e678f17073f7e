import test_tabs { BrowserTab, css, open_tab }
import ./helpers { drawn }

with test_tabs

fn joint_of(limb: Str) -> Text { css(".picture [data-limb={limb}] .joint + .detail") }

fn lift(tab: BrowserTab, limb: Str) {
  tab.hover(joint_of(limb))
  tab.pointer_down()
  tab.hover(css(".sun"))
}

test "a limb that's dropped on a friend is offered to it, but not yet traded" {
  tab = open_tab("/")
  lift(tab, "Dainty")
  tab.hover(css("[data-who=brack] .body"))
  expect tab.count(css(".carried")) == 1
    and tab.attribute(css(".wanted"), "data-resident") == "brack"
  tab.pointer_up()
  expect tab.texts(css(".trade h2")) == ["“Hello,” Wimple would say to Brack"]
  expect tab.texts(css(".offers [aria-pressed=true] b")) == ["Dainty"]
  expect tab.count(css(".carried")) == 0 and drawn(tab, "wimple")[0] == "Dainty"
}

test "a limb that's dropped on the grass or on its own wearer, or let go with Escape, goes back" {
  tab = open_tab("/")
  for place in [".rug-middle", "[data-who=wimple] .body"] {
    lift(tab, "Dainty")
    tab.hover(css(place))
    expect tab.count(css(".carried")) == 1
    tab.pointer_up()
    expect tab.count(css(".carried")) + tab.count(css(".trade")) == 0
  }

  lift(tab, "Dainty")
  tab.hover(css("[data-who=brack] .body"))
  tab.press("escape")
  tab.pointer_up()
  expect tab.count(css(".carried")) + tab.count(css(".trade")) == 0
}

// What the page does, and says, when the yard can't be read or can't be saved.
import test_tabs { BrowserTab, css, open_blank_tab, role, wait }
import ./helpers { drawn, saved_yard, trade }
import ./rules/yard { Yard }

with test_tabs

const new_yard_notice = "Your saved yard couldn’t be read, so this is a new one."
const erasing_warning = "The save that couldn’t be read may be erased too."

// A browser has room for this once, but not twice.
fn huge_nonsense() -> Text { "x".repeat(3_000_000) }

fn open_on(save: Str) -> BrowserTab {
  tab = open_blank_tab()
  tab.store(:local, "yard", save)
  tab.visit("/")
  tab
}

fn alerts(tab: BrowserTab) -> List<Text> { tab.texts(role(:alert)) }

fn ask_to_start_over(tab: BrowserTab) {
  tab.click("How it works")
  tab.click("Start a new yard")
}

fn warns_of_erasing(tab: BrowserTab) -> Bool {
  tab.has_text(css("dialog.confirm"), erasing_warning)
}

test "starting over gets a player past an unreadable save that's too large to put aside" {
  set_time_limit(120s)
  tab = open_on(huge_nonsense())
  ask_to_start_over(tab)
  expect warns_of_erasing(tab)
  tab.click("Start over")
  expect alerts(tab) == []
  trade(tab, "Tansy", "Flit", "Odo", "Flop")
  tab.reload()
  expect drawn(tab, "odo")[3] == "Flit"
  wait(11s)
  expect saved_yard(tab).moment == 2
}

test "starting over puts a small unreadable save aside" {
  tab = open_on("not a yard")
  expect alerts(tab) == [new_yard_notice]
  ask_to_start_over(tab)
  tab.click("Start over")
  expect tab.stored(:local, "yard.unread") == "not a yard"
  expect saved_yard(tab) == Yard() and alerts(tab) == []
}

// What the page does, and says, when the saved yard can't be read.
import json
import test_tabs { BrowserTab, css, open_tab, role, wait }
import ./helpers {
  alerts, ask_to_start_over, drawn, moments_passed, old_yard, open_on, pick, saved_yard, start_over,
  trade, unsaved_warning,
}
import ./rules/yard { Yard }

with test_tabs

const new_yard_notice = "Your saved yard couldn’t be read, so this is a new one."

const kept_yard_notice =
  "Your saved yard couldn’t be read, so this is the one that was already open."

const erasing_warning = "The save that couldn’t be read may be erased too."

// A browser has room for this once, but not twice.
fn huge_nonsense() -> Text { "x".repeat(3_000_000) }

fn warns_of_erasing(tab: BrowserTab) -> Bool {
  tab.has_text(css("dialog.confirm"), erasing_warning)
}

// The keys that a text is stored under.
fn copies_of(tab: BrowserTab, text: Str) -> List<Text> {
  tab.stored_keys(:local).filter(key => tab.stored(:local, key) == text)
}

test "a damaged save is owned up to" {
  tab = open_tab("/")
  tab.click("Feed")
  expect not tab.is_visible(new_yard_notice)
  tab.store(:local, "yard", (tab.stored(:local, "yard") else "").replace("[4,5,6,7]", "[0,5,6,7]"))
  tab.reload()
  expect tab.is_visible(new_yard_notice)
    and drawn(tab, "tansy") == ["Flit", "Snip", "Tiptoe", "Lanky"]
}

// The first of these used to load, and then panic when Odo tried to trade with itself.
const damage: List<(Text, Text)> = [
  (`"debts":[`, `"debts":[{"from":"odo","to":"odo","word":"sorry"},`),
  (`"debts":[`, `"debts":[{"from":"brack","to":"wimple","word":"sorry"},`),
  (`"debts":[`, `"debts":[{"from":"tansy","to":"odo","word":"comfort"},`),
  (`"debts":[`, `"debts":[{"from":"pip","to":"odo","word":"thanks"},`),
  (`"finds":[`, `"finds":[{"keepsake":"button","limb":{"pattern":"flit"},"who":"odo","day":1},`),
  (`"moment":2,`, `"moment":1,`),
  (`"moment":1,`, `"moment":0,`),
  (`"pattern":"lanky"`, `"pattern":"tiptoe"`),
]

test "a save that play couldn't have made is owned up to, and put aside before it's replaced" {
  tab = open_tab("/")
  tab.click("Feed")
  tab.click("Dig")
  (sound, broken) = each(damage)
  damaged = (tab.stored(:local, "yard") else "").replace(sound, broken)
  tab.store(:local, "yard", damaged)
  tab.reload()
  expect tab.is_visible(new_yard_notice)
  tab.click("Wait a moment")
  expect tab.stored(:local, "yard.unread") == damaged
}

test "the notice calls a yard new after a reload, but not while the old one is still open" {
  tab = open_tab("/")
  tab.click("Pause")
  trade(tab, "Tansy", "Flit", "Odo", "Flop")
  wait(5s)
  tab.store(:local, "yard", "not a yard")
  expect drawn(tab, "odo")[3] == "Flit" and alerts(tab) == [kept_yard_notice]
  tab.reload()
  expect drawn(tab, "odo")[3] == "Flop" and alerts(tab) == [new_yard_notice]
}

type History = untouched | played | started_over | spoiled_before | mended_elsewhere | unsaved

test "whatever an open page has been through, it says that it kept its yard when the save spoils" {
  (history, is_heard) = (each(History.all), each(true, false))
  tab = if history is :untouched | :played | :unsaved { open_tab("/") } else { open_on("rubbish") }
  match history {
    :untouched => {}
    :played | :spoiled_before => tab.click("Feed")
    :started_over => start_over(tab)
    :mended_elsewhere => tab.store(:local, "yard", json.encode(old_yard(3)))
    :unsaved => {
      tab.set_storage_full(true)
      tab.click("Feed")
    }
  }

  pick(tab, "Diary")
  (before, others) = (tab.texts(css(".diary li")), alerts(tab))
  tab.store(:local, "yard", "not a yard", is_heard)

  // A tab that was frozen finds out when its creatures next look.
  if not is_heard { wait(31s) }
  expect tab.texts(css(".diary li")) == before and alerts(tab) == [kept_yard_notice] + others
}

test "a yard that was started in place of an unreadable save is called new, even once it's played" {
  tab = open_tab("/")
  tab.click("Feed")
  if each(true, false) {
    tab.store(:local, "yard", "not a yard")
    tab.reload()
    tab.set_storage_full(true)
  } else {
    // The question didn't warn, so the save has to stay.
    ask_to_start_over(tab)
    tab.store(:local, "yard", "not a yard", is_heard: false)
    tab.set_storage_full(true)
    tab.click("Start over")
  }

  for _ in 0..2 {
    tab.click("Wait a moment")
    expect alerts(tab) == [new_yard_notice, unsaved_warning]
  }
}

test "the creatures don't replace a save that couldn't be read, or take down its notice" {
  tab = open_tab("/")
  tab.store(:local, "yard", "a yard from some other version")
  tab.reload()
  wait(1m)
  expect tab.is_visible(new_yard_notice)
  expect tab.stored(:local, "yard") == "a yard from some other version"
}

type Discovery = on_loading | while_open | on_waking

test "however a save turns unreadable, it stays until the player acts" {
  tab = open_tab("/")
  tab.click("Feed")
  sound = tab.stored(:local, "yard") else ""
  damaged = each(sound.first_bytes(500), sound.replace("tansy", "somebody_new"))
  discovery = each(Discovery.all)
  tab.hide()
  tab.store(:local, "yard", damaged, is_heard: discovery == :while_open)
  tab.show()
  if discovery == :on_loading { tab.reload() }

  for buttons in [["Trade it", "Never mind"], ["Biography", "Close"], ["Pause", "Resume"]] {
    wait(1h)
    expect tab.stored(:local, "yard") == damaged and tab.count(role(:alert)) == 1
    for button in buttons { tab.click(button) }
  }

  // A tab that was already open goes on from the yard that it had, with its one meal.
  tab.click("Climb")
  wait(11s)
  expect moments_passed(tab) == if discovery == :on_loading { 2 } else { 3 }
  expect tab.stored(:local, "yard.unread") == damaged
}

test "an action leaves a huge unreadable save alone, and the page owns up to both troubles" {
  set_time_limit(120s)
  tab = open_on(huge_nonsense())
  ask_to_start_over(tab)
  for button in ["Keep this one", "Back to the yard", "Feed"] { tab.click(button) }
  expect copies_of(tab, huge_nonsense()) == ["yard"]
  expect alerts(tab) == [new_yard_notice, unsaved_warning]
}

test "starting over gets a player past an unreadable save that's too large to put aside" {
  set_time_limit(120s)
  tab = open_on(huge_nonsense())
  ask_to_start_over(tab)
  expect warns_of_erasing(tab)
  tab.click("Start over")
  expect alerts(tab) == []
  trade(tab, "Tansy", "Flit", "Odo", "Flop")
  tab.reload()
  expect drawn(tab, "odo")[3] == "Flit"
  wait(11s)
  expect saved_yard(tab).moment == 2
}

test "starting over puts a small unreadable save aside" {
  tab = open_on("not a yard")
  expect alerts(tab) == [new_yard_notice]
  start_over(tab)
  expect tab.stored(:local, "yard.unread") == "not a yard"
  expect saved_yard(tab) == Yard() and alerts(tab) == []
}

type Spoiling = before_loading | while_open | while_frozen | after_failed_save | after_starting_over

fn open_and_spoil(spoiling: Spoiling, nonsense: Str) -> BrowserTab {
  tab = open_tab("/")
  tab.click("Feed")
  if spoiling == :after_failed_save {
    tab.set_storage_full(true)
    tab.click("Climb")
    tab.set_storage_full(false)
  }

  if spoiling == :after_starting_over { start_over(tab) }
  tab.store(:local, "yard", nonsense, is_heard: spoiling != :while_frozen)
  if spoiling == :before_loading { tab.reload() }
  tab
}

test "only a yes erases an unreadable save, and only for want of room, and then all is well" {
  set_time_limit(120s)
  (spoiling, has_room, is_played_on) = (each(Spoiling.all), each(true, false), each(false, true))
  nonsense = if has_room { "not a yard" } else { huge_nonsense() }
  tab = open_and_spoil(spoiling, nonsense)
  tab.store(:local, "yard.unread", "an earlier one")
  ask_to_start_over(tab)
  expect warns_of_erasing(tab)
  tab.click("Keep this one")
  tab.click("Back to the yard")
  if is_played_on { tab.click("Wait a moment") }
  wait(15s)
  expect copies_of(tab, nonsense).size == 1

  start_over(tab)
  expect copies_of(tab, nonsense) == if has_room { ["yard.unread.2"] } else { [] }
  expect tab.stored(:local, "yard.unread") == "an earlier one"
  expect saved_yard(tab) == Yard() and alerts(tab) == [] and tab.count(css("dialog")) == 0
  wait(31s)
  expect saved_yard(tab).moment == 1
}

test "a save that turns unreadable behind the question isn't erased without a warning" {
  set_time_limit(120s)
  is_heard = each(true, false)
  tab = open_tab("/")
  tab.click("Feed")
  ask_to_start_over(tab)
  expect not warns_of_erasing(tab)
  tab.store(:local, "yard", huge_nonsense(), is_heard)
  expect warns_of_erasing(tab) == is_heard
  tab.click("Start over")
  expect copies_of(tab, huge_nonsense()) == if is_heard { [] } else { ["yard"] }
}

test "two tabs that both start over put the save aside once, and share the new yard" {
  (first, second) = (open_on("not a yard"), open_tab("/"))
  for tab in [first, second] { ask_to_start_over(tab) }
  first.click("Start over")
  expect not warns_of_erasing(second)
  second.click("Start over")
  expect first.stored_keys(:local) == ["yard", "yard.unread"]
  expect copies_of(first, "not a yard") == ["yard.unread"]
  expect saved_yard(first) == Yard() and alerts(first) + alerts(second) == []
}

// What the page does, and says, when the yard can't be read or can't be saved.
import json
import random
import test_tabs { BoundingBox, BrowserTab, css, open_blank_tab, open_tab, role, wait }
import ./helpers {
  ask_to_start_over, caption, diary, drawn, old_yard, open_with, pick, saved_yard, start_over,
  trade,
}
import ./rules/yard { Yard }
import ./words/narrator

with test_tabs

const new_yard_notice = "Your saved yard couldn’t be read, so this is a new one."

const kept_yard_notice =
  "Your saved yard couldn’t be read, so this is the one that was already open."

const unsaved_warning = "This yard isn’t being saved, so a reload will lose what happens now."
const erasing_warning = "The save that couldn’t be read may be erased too."

// A browser has room for this once, but not twice.
fn huge_nonsense() -> Text { "x".repeat(3_000_000) }

fn open_on(save: Str) -> BrowserTab {
  tab = open_blank_tab()
  tab.store(:local, "yard", save)
  tab.visit("/")
  tab
}

fn alerts(tab: BrowserTab) -> List<Text> { tab.texts(role(:alert)) }

fn warns_of_erasing(tab: BrowserTab) -> Bool {
  tab.has_text(css("dialog.confirm"), erasing_warning)
}

// The page wrote this before it had dreams or loans, so don't bring it up to date.
const yard_before_loans: Str = embed "yard_before_loans.json"

test "a yard of ten that was saved before there were loans opens as it was, and plays on" {
  tab = open_on(yard_before_loans)
  expect alerts(tab) == [] and tab.count(css(".picture .figure")) == 10
  expect drawn(tab, "mossop") == ["Noodle", "Pinch", "Mitten", "Lanky II"]
  expect drawn(tab, "tuppy") == ["Flit III", "Knuckles II", "Sigh II", "Clop II"]
  expect tab.count(css(".picture .keepsake")) == 5 and tab.is_visible("Day 4, afternoon")
  expect caption(tab) == "Pip brings berries to hungry Wimple, who wants to say thanks."
  expect tab.count(css(":is(.pennant, .ribbon, .loan)")) == 0
  for who in saved_yard(tab).troupe.everyone() {
    pick(tab, who.title)
    expect tab.has_text(css(".dream h3"), "{who.title}’s first dream")
  }

  tab.click("Wait a moment")
  expect saved_yard(tab).moment == 55 and tab.stored(:local, "yard.unread") is none
}

// The page wrote this before a creature could move its own limbs, so don't bring it up to date.
const yard_before_moving: Str = embed "yard_before_moving.json"

test "a yard that was saved before limbs could be moved opens with its baby, loan and pennant" {
  tab = open_on(yard_before_moving)
  expect alerts(tab) == [] and caption(tab).starts_with("A dream comes true! With Mitten")
  expect drawn(tab, "pip") == ["Flop II", "Snip II", "Tiptoe II", "Lanky II"]
  expect drawn(tab, "brack") == ["Mitten", "Knuckles", "Clip", "Clop"]
  expect tab.count(css(".picture .ribbon")) == 1 and tab.count(css(".picture .pennant")) == 1

  pick(tab, "Brack")
  tab.click("Give it back")
  expect saved_yard(tab).moment == 10 and tab.stored(:local, "yard.unread") is none
}

test "starting over gets a player past an unreadable save that's too large to put aside" {
  set_time_limit(120s)
  tab = open_on(huge_nonsense())
  ask_to_start_over(tab)
  expect warns_of_erasing(tab)
  tab.click("Start over")
  expect alerts(tab) == []
  trade(tab, "Tansy", "Flit", "Odo", "Flop")
  tab.reload()
  expect drawn(tab, "odo")[3] == "Flit"
  wait(11s)
  expect saved_yard(tab).moment == 2
}

test "starting over puts a small unreadable save aside" {
  tab = open_on("not a yard")
  expect alerts(tab) == [new_yard_notice]
  start_over(tab)
  expect tab.stored(:local, "yard.unread") == "not a yard"
  expect saved_yard(tab) == Yard() and alerts(tab) == []
}

type Spoiling = before_loading | while_open | while_frozen | after_failed_save | after_starting_over

fn open_and_spoil(spoiling: Spoiling, nonsense: Str) -> BrowserTab {
  tab = open_tab("/")
  tab.click("Feed")
  if spoiling == :after_failed_save {
    tab.set_storage_full(true)
    tab.click("Climb")
    tab.set_storage_full(false)
  }

  if spoiling == :after_starting_over { start_over(tab) }
  tab.store(:local, "yard", nonsense, is_heard: spoiling != :while_frozen)
  if spoiling == :before_loading { tab.reload() }
  tab
}

// The keys that a text is stored under.
fn copies_of(tab: BrowserTab, text: Str) -> List<Text> {
  tab.stored_keys(:local).filter(key => tab.stored(:local, key) == text)
}

test "only a yes erases an unreadable save, and only for want of room, and then all is well" {
  set_time_limit(120s)
  (spoiling, has_room, is_played_on) = (each(Spoiling.all), each(true, false), each(false, true))
  nonsense = if has_room { "not a yard" } else { huge_nonsense() }
  tab = open_and_spoil(spoiling, nonsense)
  tab.store(:local, "yard.unread", "an earlier one")
  ask_to_start_over(tab)
  expect warns_of_erasing(tab)
  tab.click("Keep this one")
  tab.click("Back to the yard")
  if is_played_on { tab.click("Wait a moment") }
  wait(15s)
  expect copies_of(tab, nonsense).size == 1

  start_over(tab)
  expect copies_of(tab, nonsense) == if has_room { ["yard.unread.2"] } else { [] }
  expect tab.stored(:local, "yard.unread") == "an earlier one"
  expect saved_yard(tab) == Yard() and alerts(tab) == [] and tab.count(css("dialog")) == 0
  wait(31s)
  expect saved_yard(tab).moment == 1
}

test "a save that turns unreadable behind the question isn't erased without a warning" {
  set_time_limit(120s)
  is_heard = each(true, false)
  tab = open_tab("/")
  tab.click("Feed")
  ask_to_start_over(tab)
  expect not warns_of_erasing(tab)
  tab.store(:local, "yard", huge_nonsense(), is_heard)
  expect warns_of_erasing(tab) == is_heard
  tab.click("Start over")
  expect copies_of(tab, huge_nonsense()) == if is_heard { [] } else { ["yard"] }
}

test "two tabs that both start over put the save aside once, and share the new yard" {
  (first, second) = (open_on("not a yard"), open_tab("/"))
  for tab in [first, second] { ask_to_start_over(tab) }
  first.click("Start over")
  expect not warns_of_erasing(second)
  second.click("Start over")
  expect first.stored_keys(:local) == ["yard", "yard.unread"]
  expect copies_of(first, "not a yard") == ["yard.unread"]
  expect saved_yard(first) == Yard() and alerts(first) + alerts(second) == []
}

fn is_in_view(box: BoundingBox, width: Int, height: Int) -> Bool {
  min(box.x, box.y) >= 0.0 and box.x + box.width <= F64(width) and box.y + box.height <= F64(height)
}

test "the warning stays in view from a failed save until one works, which keeps everything" {
  set_time_limit(120s)
  tab = open_tab("/")
  tab.resize(360, 640)
  for button in ["Pause", "Feed"] { tab.click(button) }
  tab.set_storage_full(true)
  trade(tab, "Tansy", "Flit", "Odo", "Flop")
  expect alerts(tab) == [unsaved_warning]
  for _ in 0..10 {
    tab.click("Wait a moment")
    expect alerts(tab) == [unsaved_warning] and tab.count(css("[role=alert] button")) == 0
  }

  for down in [-9999.0, 9999.0] {
    tab.scroll_by(css(".caption"), 0.0, down)
    expect (tab.bounding_box(css(".masthead")).y < -640.0) == (down > 0.0)
    expect is_in_view(tab.bounding_box(role(:alert)), 360, 640)
  }

  tab.set_storage_full(false)
  tab.click("Wait a moment")
  expect alerts(tab) == []
  tab.reload()
  expect diary(tab).size == 13
}

test "a move leaves a huge unreadable save alone, and the page owns up to both troubles" {
  set_time_limit(120s)
  tab = open_on(huge_nonsense())
  ask_to_start_over(tab)
  for button in ["Keep this one", "Back to the yard", "Feed"] { tab.click(button) }
  expect copies_of(tab, huge_nonsense()) == ["yard"]
  expect alerts(tab) == [new_yard_notice, unsaved_warning]
}

type Step = move | whim | pause_or_resume | start_over | fill_or_free

// Whether a reload would bring back what the page shows.
fn is_all_stored(tab: BrowserTab) -> Bool {
  stored = saved_yard(tab).diary.reversed().map(note => narrator.tell(note.happening))
  tab.texts(css(".diary span")) == stored
    and tab.is_visible("Resume") == (tab.stored(:local, "paused") == "true")
}

test "as storage fills and empties, the page warns just when a reload would lose something" {
  set_time_limit(120s)
  var luck = random.new(each(1, 2, 3, 4))
  tab = open_tab("/")
  for button in ["Pause", "Feed", role(:tab, "Diary")] { tab.click(button) }
  var is_full = false, warnings = 0
  for _ in 0..40 {
    step = Step.all[luck.below(Step.all.size)]
    match step {
      :move => tab.click("Wait a moment")
      :whim => wait(10s)
      :pause_or_resume => tab.click(if tab.is_visible("Pause") { "Pause" } else { "Resume" })
      :start_over => start_over(tab)
      :fill_or_free => {
        is_full = not is_full
        tab.set_storage_full(is_full)
      }
    }

    expect alerts(tab) == if is_all_stored(tab) { [] } else { [unsaved_warning] }
    if step is :move | :start_over and not is_full { expect alerts(tab) == [] }
    warnings += alerts(tab).size
  }

  expect warnings > 0
}

test "of two tabs that play on with storage full, the one that's left unsaved goes on saying so" {
  (first, second) = (open_tab("/"), open_tab("/"))
  for tab in [first, second] {
    tab.set_storage_full(true)
    tab.click("Feed")
  }

  for tab in [first, second] {
    tab.set_storage_full(false)
    tab.click("Dig")
  }

  expect alerts(first) == [] and alerts(second) == [unsaved_warning]
}

test "the warning is clear of every button and dialog, in a window of any shape" {
  set_time_limit(120s)
  (width, height) = each((360, 640), (640, 360), (1366, 768))
  tab = open_with(old_yard(200))
  tab.resize(width, height)
  tab.set_storage_full(true)
  tab.click("Wait a moment")
  warning = tab.bounding_box(role(:alert))
  expect is_in_view(warning, width, height)
  for _ in 0..30 {
    tab.press("tab")
    if tab.count(css("button:focus")) == 1 {
      expect not tab.bounding_box(css("button:focus")).overlaps(warning)
    }
  }

  tab.scroll_by(css(".album"), 0.0, 9999.0)
  expect tab.bounding_box(role(:alert)) == warning
  expect not tab.bounding_box(css("main")).overlaps(warning)
  for button in ["Trade it", "Biography", "How it works"] {
    tab.click(button)
    expect not tab.bounding_box(css("dialog")).overlaps(warning)
    tab.press("escape")
  }
}

test "the notice calls a yard new after a reload, but not while the old one is still open" {
  tab = open_tab("/")
  tab.click("Pause")
  trade(tab, "Tansy", "Flit", "Odo", "Flop")
  wait(5s)
  tab.store(:local, "yard", "not a yard")
  expect drawn(tab, "odo")[3] == "Flit" and alerts(tab) == [kept_yard_notice]
  tab.reload()
  expect drawn(tab, "odo")[3] == "Flop" and alerts(tab) == [new_yard_notice]
}

type History = untouched | played | started_over | spoiled_before | mended_elsewhere | unsaved

test "whatever an open page has been through, it says that it kept its yard when the save spoils" {
  (history, is_heard) = (each(History.all), each(true, false))
  tab = if history is :untouched | :played | :unsaved { open_tab("/") } else { open_on("rubbish") }
  match history {
    :untouched => {}
    :played | :spoiled_before => tab.click("Feed")
    :started_over => start_over(tab)
    :mended_elsewhere => tab.store(:local, "yard", json.encode(old_yard(3)))
    :unsaved => {
      tab.set_storage_full(true)
      tab.click("Feed")
    }
  }

  pick(tab, "Diary")
  (before, others) = (tab.texts(css(".diary li")), alerts(tab))
  tab.store(:local, "yard", "not a yard", is_heard)

  // A tab that was frozen finds out when its creatures next look.
  if not is_heard { wait(31s) }
  expect tab.texts(css(".diary li")) == before and alerts(tab) == [kept_yard_notice] + others
}

test "a yard that was started in place of an unreadable save is called new, even once it's played" {
  tab = open_tab("/")
  tab.click("Feed")
  if each(true, false) {
    tab.store(:local, "yard", "not a yard")
    tab.reload()
    tab.set_storage_full(true)
  } else {
    // The question didn't warn, so the save has to stay.
    ask_to_start_over(tab)
    tab.store(:local, "yard", "not a yard", is_heard: false)
    tab.set_storage_full(true)
    tab.click("Start over")
  }

  for _ in 0..2 {
    tab.click("Wait a moment")
    expect alerts(tab) == [new_yard_notice, unsaved_warning]
  }
}

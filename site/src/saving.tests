// Saves from older pages, and what the page does and says when the yard can't be saved.
import random
import test_tabs { BoundingBox, BrowserTab, css, open_tab, role, wait }
import ./helpers {
  alerts, caption, diary, drawn, old_yard, open_on, open_with, pick, saved_yard, start_over, trade,
  unsaved_warning,
}
import ./words/narrator

with test_tabs

// The page wrote this before it had dreams or loans, so don't bring it up to date.
const yard_before_loans: Str = embed "yard_before_loans.json"

test "a yard of ten that was saved before there were loans opens as it was, and plays on" {
  tab = open_on(yard_before_loans)
  expect alerts(tab) == [] and tab.count(css(".picture .figure")) == 10
  expect drawn(tab, "mossop") == ["Noodle", "Pinch", "Mitten", "Lanky II"]
  expect drawn(tab, "tuppy") == ["Flit III", "Knuckles II", "Sigh II", "Clop II"]
  expect tab.count(css(".picture .keepsake")) == 5 and tab.is_visible("Day 4, afternoon")
  expect caption(tab) == "Pip brings berries to hungry Wimple, who wants to say thanks."
  expect tab.count(css(":is(.pennant, .ribbon, .loan)")) == 0
  for who in saved_yard(tab).troupe.everyone() {
    pick(tab, who.title)
    expect tab.has_text(css(".dream h3"), "{who.title}’s first dream")
  }

  tab.click("Wait a moment")
  expect saved_yard(tab).moment == 55 and tab.stored(:local, "yard.unread") is none
}

// The page wrote this before a creature could move its own limbs, so don't bring it up to date.
const yard_before_moving: Str = embed "yard_before_moving.json"

test "a yard that was saved before limbs could be moved opens with its baby, loan and pennant" {
  tab = open_on(yard_before_moving)
  expect alerts(tab) == [] and caption(tab).starts_with("A dream comes true! With Mitten")
  expect drawn(tab, "pip") == ["Flop II", "Snip II", "Tiptoe II", "Lanky II"]
  expect drawn(tab, "brack") == ["Mitten", "Knuckles", "Clip", "Clop"]
  expect tab.count(css(".picture .ribbon")) == 1 and tab.count(css(".picture .pennant")) == 1

  pick(tab, "Brack")
  tab.click("Give it back")
  expect saved_yard(tab).moment == 10 and tab.stored(:local, "yard.unread") is none
}

fn is_in_view(box: BoundingBox, width: Int, height: Int) -> Bool {
  min(box.x, box.y) >= 0.0 and box.x + box.width <= F64(width) and box.y + box.height <= F64(height)
}

test "the warning stays in view from a failed save until one works, which keeps everything" {
  set_time_limit(120s)
  tab = open_tab("/")
  tab.resize(360, 640)
  for button in ["Pause", "Feed"] { tab.click(button) }
  tab.set_storage_full(true)
  trade(tab, "Tansy", "Flit", "Odo", "Flop")
  expect alerts(tab) == [unsaved_warning]
  for _ in 0..10 {
    tab.click("Wait a moment")
    expect alerts(tab) == [unsaved_warning] and tab.count(css("[role=alert] button")) == 0
  }

  for down in [-9999.0, 9999.0] {
    tab.scroll_by(css(".caption"), 0.0, down)
    expect (tab.bounding_box(css(".masthead")).y < -640.0) == (down > 0.0)
    expect is_in_view(tab.bounding_box(role(:alert)), 360, 640)
  }

  tab.set_storage_full(false)
  tab.click("Wait a moment")
  expect alerts(tab) == []
  tab.reload()
  expect diary(tab).size == 13
}

type Step = act | whim | pause_or_resume | start_over | fill_or_free

// Whether a reload would bring back what the page shows.
fn is_all_stored(tab: BrowserTab) -> Bool {
  stored = saved_yard(tab).diary.reversed().map(note => narrator.tell(note.happening))
  tab.texts(css(".diary span")) == stored
    and tab.is_visible("Resume") == (tab.stored(:local, "paused") == "true")
}

test "as storage fills and empties, the page warns just when a reload would lose something" {
  set_time_limit(120s)
  var luck = random.new(each(1, 2, 3, 4))
  tab = open_tab("/")
  for button in ["Pause", "Feed", role(:tab, "Diary")] { tab.click(button) }
  var is_full = false, warnings = 0
  for _ in 0..40 {
    step = Step.all[luck.below(Step.all.size)]
    match step {
      :act => tab.click("Wait a moment")
      :whim => wait(10s)
      :pause_or_resume => tab.click(if tab.is_visible("Pause") { "Pause" } else { "Resume" })
      :start_over => start_over(tab)
      :fill_or_free => {
        is_full = not is_full
        tab.set_storage_full(is_full)
      }
    }

    expect alerts(tab) == if is_all_stored(tab) { [] } else { [unsaved_warning] }
    if step is :act | :start_over and not is_full { expect alerts(tab) == [] }
    warnings += alerts(tab).size
  }

  expect warnings > 0
}

test "of two tabs that play on with storage full, the one that's left unsaved goes on saying so" {
  (first, second) = (open_tab("/"), open_tab("/"))
  for tab in [first, second] {
    tab.set_storage_full(true)
    tab.click("Feed")
  }

  for tab in [first, second] {
    tab.set_storage_full(false)
    tab.click("Dig")
  }

  expect alerts(first) == [] and alerts(second) == [unsaved_warning]
}

test "the warning is clear of every button and dialog, in a window of any shape" {
  set_time_limit(120s)
  (width, height) = each((360, 640), (640, 360), (1366, 768))
  tab = open_with(old_yard(200))
  tab.resize(width, height)
  tab.set_storage_full(true)
  tab.click("Wait a moment")
  warning = tab.bounding_box(role(:alert))
  expect is_in_view(warning, width, height)
  for _ in 0..30 {
    tab.press("tab")
    if tab.count(css("button:focus")) == 1 {
      expect not tab.bounding_box(css("button:focus")).overlaps(warning)
    }
  }

  tab.scroll_by(css(".album"), 0.0, 9999.0)
  expect tab.bounding_box(role(:alert)) == warning
  expect not tab.bounding_box(css("main")).overlaps(warning)
  for button in ["Trade it", "Biography", "How it works"] {
    tab.click(button)
    expect not tab.bounding_box(css("dialog")).overlaps(warning)
    tab.press("escape")
  }
}

// All that the page keeps in storage, which is the yard and whether it's paused. Two things can go
// wrong with that, and `has_failed` and `is_unreadable` say whether they have.
import json
import storage
import ./rules/actions { Action }
import ./rules/yard { Yard }
import ./stage

const save_key = "yard"

live yard_slot =
  storage.slot(save_key, Yard(), shows_notice: false, on.outside_change: stage.clear())

live pause_slot = storage.slot("paused", false, shows_notice: false)

pub fn latest_yard() -> Yard { @yard_slot.value }

pub live is_paused = @pause_slot.value

// Whether a reload would lose something that the player sees.
pub live has_failed = @yard_slot.has_failed or @pause_slot.has_failed

// Whether storage holds something other than a yard, as far as this tab has heard.
pub live is_unreadable = @yard_slot.is_unreadable
  or (@yard_slot.has_failed and @text_behind_slot is some(text) and not is_yard(text))

// The slot stops following storage once a save has failed, so the page then follows it for itself.
var text_behind_slot: Text? = none
live other_tabs = storage.watch(save_key, on.outside_change: look_behind_slot())

fn look_behind_slot() {
  @text_behind_slot = if @yard_slot.has_failed { stored_text() } else { none }
}

// A tab that has been frozen may not have heard of the latest save.
pub fn catch_up() {
  @yard_slot.read_again()
  look_behind_slot()
}

fn stored_text() -> Text? { Storage.get(:local, save_key) }

fn is_yard(text: Str) -> Bool { json.try_decode<Yard>(text) is not none }

// Whether the yard on show was started in place of an unreadable save, and not kept from before it.
pub var is_fresh_start = @yard_slot.is_unreadable

task forget_fresh_start {
  run while @is_fresh_start and not @is_unreadable

  @is_fresh_start = false
}

// Whether starting over might erase an unreadable save. This goes by what's in storage now, even if
// the tab hasn't heard of it.
pub fn needs_erasing_warning() -> Bool { stored_text() is some(text) and not is_yard(text) }

pub fn replace_yard(may_erase: Bool) {
  // The slot would leave an unreadable save in place if it had no room for a copy, or if the yard
  // that it shows is a new one already.
  if stored_text() is some(text) and not is_yard(text) and (put_aside(text) or may_erase) {
    remove_save()
  }

  save_new_yard()
  look_behind_slot()
  @is_fresh_start = @is_unreadable
  save_pause_if_failed()
}

// Does an action to the newest yard, and saves it. Returns the yard as it was before.
pub fn play(action: Action, luck: u32) -> Yard {
  was = save_action(action, luck)
  save_pause_if_failed()
  was
}

// This goes with each save of the yard, so that the first one that works leaves nothing unsaved.
fn save_pause_if_failed() {
  if @pause_slot.has_failed { set_paused(@is_paused) }
}

// The claims in app.stet let only the functions below write to storage, and can't see what they
// write, so keep them this small.
pub fn set_paused(is_paused: Bool) { @pause_slot.set(is_paused) }

fn save_new_yard() { @yard_slot.set(Yard()) }

fn remove_save() { _ = Storage.set(:local, save_key, none) }

// Copies a save to where an action would have put it. Returns false if there's no room.
fn put_aside(text: Str) -> Bool {
  var key = "{save_key}.unread", number = 1
  while Storage.get(:local, key) is some(earlier) {
    if earlier == text { return true }
    number += 1
    key = "{save_key}.unread.{number}"
  }

  Storage.set(:local, key, text)
}

fn save_action(action: Action, luck: u32) -> Yard {
  @yard_slot.change(it => {
    before = copy it
    actions.play(edit it, action, luck)
    before
  })
}

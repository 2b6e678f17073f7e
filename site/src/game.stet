// The saved yard.
import json
import storage
import widgets/toasts
import ./picking
import ./pottering
import ./rules/limb { Name }
import ./rules/moves { Move }
import ./rules/troupe { LimbId }
import ./rules/yard { Yard }
import ./stage

const save_key = "yard"

live saved = storage.slot(save_key, Yard(), shows_notice: false, on.outside_change: stage.clear())
pub live yard = @saved.value
pub live has_save_failed = @saved.has_failed

// The slot stops following storage once a save has failed, so the page then looks for itself.
var seen_after_failing: Text? = none
live other_tabs = storage.watch(save_key, on.outside_change: look_at_save())
live has_seen_unreadable = @seen_after_failing is some(text) and not is_yard(text)
pub live is_save_unreadable = @saved.is_unreadable or (@has_save_failed and @has_seen_unreadable)

// Whether this yard was started in place of an unreadable save, and not kept from before it.
pub var is_stand_in = @saved.is_unreadable

task forget_standing_in {
  run while @is_stand_in and not @is_save_unreadable

  @is_stand_in = false
}

// This looks in storage, since a tab that has been frozen may not have heard of the latest save.
pub fn can_read_save() -> Bool {
  @saved.read_again()
  look_at_save()
  not @is_save_unreadable
}

fn look_at_save() {
  @seen_after_failing = if @has_save_failed { Storage.get(:local, save_key) } else { none }
}

fn is_yard(text: Str) -> Bool { json.try_decode<Yard>(text) is not none }

// What's in storage now, if it isn't a yard.
pub fn unreadable_save() -> Text? {
  text = try Storage.get(:local, save_key)
  if is_yard(text) { none } else { text }
}

pub fn start_over(may_erase: Bool) {
  stage.clear()

  // The slot would leave an unreadable save in place if it had no room for a copy, or if the yard
  // that it shows is a new one already.
  if unreadable_save() is some(text) and (put_aside(text) or may_erase) { remove_save() }
  save_new_yard()
  look_at_save()
  @is_stand_in = @is_save_unreadable
  pottering.save_pause_if_failed()
  picking.reset()
}

// The page only offers moves that the rules allow, so a refusal means that it was out of date.
pub fn play(move: Move) {
  luck = u32(Random.below(1_000_000_000))
  was = save_move(move, luck) catch _ {
    own_up_to_change()
    return
  }

  pottering.save_pause_if_failed()
  if @yard.diary.last() is some(note) { stage.perform(was, note.happening) }
}

// The card follows the limb to its new socket, or to its new wearer, who may have more to teach it.
pub fn play_and_follow(move: Move, limb: Name) {
  play(move)

  // A tab that was out of date may only now have learned that a new yard was started.
  if @yard.troupe.find(limb) is some(id) { picking.pick_limb(id) }
}

pub fn own_up_to_change() {
  toasts.show("The yard has just changed, so that can’t be done now.")
}

// The claims in app.stet let only the functions below write a yard to storage, and can't see what
// they write, so keep them this small.
fn save_new_yard() { @saved.set(Yard()) }

fn remove_save() { _ = Storage.set(:local, save_key, none) }

// Copies a save to where a move would have put it. Returns false if there's no room.
fn put_aside(text: Str) -> Bool {
  var key = "{save_key}.unread", number = 1
  while Storage.get(:local, key) is some(earlier) {
    if earlier == text { return true }
    number += 1
    key = "{save_key}.unread.{number}"
  }

  Storage.set(:local, key, text)
}

// Returns the yard as it was before the move.
fn save_move(move: Move, luck: u32) -> Yard {
  @saved.change(it => {
    before = copy it
    moves.play(edit it, move, luck)
    before
  })
}

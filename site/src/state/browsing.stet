// Which thing in the shop is being tried out.
import ../rules/shop { Item }

// The things that the pointer and the focus are on. The later of the two is tried out.
var pointed: Item? = none
var focused: Item? = none
pub live tried_out = @pointed else @focused

pub fn point_at(item: Item?) { @pointed = item }

// Tabbing can scroll a row under a pointer that's at rest, which the player hasn't pointed at.
pub fn pass_over(item: Item) {
  if @focused is none { @pointed = item }
}

pub fn focus_on(item: Item) {
  // A click gives a row the focus too, but that tryout ends when the pointer leaves.
  if item != @pointed { (@pointed, @focused) = (none, item) }
}

pub fn lose_focus() { @focused = none }

pub fn stop() { (@pointed, @focused) = (none, none) }

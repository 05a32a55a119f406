// Whether the disk has something as it now is: a kiln's firing, or whether it's in service.

pub type SaveState =
  | found    // it's as it was read at the start, and this run hasn't saved it yet
  | unsaved  // it has been changed or asked for, and no save that worked has had it since
  | saved    // this run's latest save that worked has it

// From this run or an earlier one.
pub fn SaveState.is_on_disk(self) -> Bool {
  claim result == (self is not :unsaved)

  self is :found | :saved
}

// The state after a save that worked. What it held may be out of date, since changes don't wait for
// a save that's under way.
pub fn after_save(is_up_to_date: Bool) -> SaveState {
  if is_up_to_date { :saved } else { :unsaved }
}

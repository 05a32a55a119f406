// Whether a kiln is in service, and whether a restart could undo that.

pub type Service { pub readonly is_withdrawn: Bool, pub readonly record: Record = :found }

pub type Record =
  | found    // it's as it was read at the start, which a power cut could still undo
  | unsaved  // an operator has asked for it, and this run hasn't saved that
  | saved

pub fn Service.new(is_withdrawn: Bool) -> Service { Service { is_withdrawn } }

pub fn Service.set(edit self, is_withdrawn: Bool) {
  if is_withdrawn != @is_withdrawn or @record is :found { @record = :unsaved }
  @is_withdrawn = is_withdrawn
}

// It may have changed while the save was under way.
pub fn Service.mark_saved(edit self, is_withdrawn_on_disk: Bool) {
  @record = if @is_withdrawn == is_withdrawn_on_disk { :saved } else { :unsaved }
}

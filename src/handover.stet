// A planned restart. The kilns are left to the next supervisor only after a save that began since
// it was asked for, and till then it can be called off with nothing to undo.
part of supervisor

type Handover =
  | not_asked
  | asked
  | saving  // a save has begun since it was asked for
  | saved   // and has worked
  | granted

// Why the kilns can't be left as they are, if they can't.
fn Supervisor.objection(self) -> Refusal? {
  claim (result is none) == can_be_left(self)

  if @is_stopping { return :stopping }
  for kiln in @kilns {
    if kiln.is_switching_off { return :switching_off(kiln.config.name) }
    if kiln.mode is :heating(_) and kiln.firing?.program.resume_within is none {
      return :not_resumable(kiln.config.name)
    }
  }

  none
}

spec fn can_be_left(plant: Supervisor) -> Bool {
  not plant.is_stopping and every kiln in plant.kilns {
    not kiln.is_switching_off
      and if kiln.firing is some(firing) and firing.status is :running {
        firing.program.resume_within is not none
      }
  }
}

// Begins a handover, or joins the one that's under way.
pub fn Supervisor.ask_for_handover(edit self) fails Refusal {
  claim succeeds == can_be_left(old self)
  claim if fails { identical(self, old self) }

  if @objection() is some(refusal) { fail refusal }
  if @handover is :not_asked { @handover = :asked }
  plant_changed.wake_all()
}

pub fn Supervisor.handover_needs_save(self) -> Bool {
  @handover is :asked | :saving or (@handover is :saved and not @are_kilns_saved())
}

// Grants the handover if its save was in time, and otherwise calls it off.
pub fn Supervisor.settle_handover(edit self, is_in_time: Bool) fails Refusal {
  claim @handover is :granted | :not_asked
  claim if fails { @handover is :not_asked and not can_be_left(old self) }
  claim (@handover is :granted)
    == (old @handover is :granted
      or (is_in_time
        and old @handover is :saved
        and can_be_left(old self)
        and every kiln in old @kilns { kiln.is_saved() }))

  if @handover is :granted { return }
  was_saved = replace(edit @handover, :not_asked) is :saved

  // A shutdown or a switch-off may have begun during the save.
  if @objection() is some(refusal) { fail refusal }
  if is_in_time and was_saved and @are_kilns_saved() {
    @handover = :granted
    plant_changed.wake_all()
  }
}

pub fn Supervisor.is_handed_over(self) -> Bool { @handover is :granted }

// The one Supervisor that all the tasks share.
import ./supervisor { Supervisor }

pub shared port Plant = Supervisor {
  sense,
  command,
  confirm,
  note_run,
  tick,
  queue,
  cancel,
  withdraw,
  reinstate,
  is_withdrawn,
  is_service_saved,
  status,
  shut_down,
  still_on,
  ask_for_handover,
  handover_needs_save,
  settle_handover,
  is_handed_over,
  are_kilns_saved,
  needs_save,
  count_moving_places,
  begin_save,
  mark_saved,
  mark_save_failed,
  note,
  has_news,
  take_news,
}

// The one Supervisor that all the tasks share.
import ./supervisor { Supervisor }

pub shared port Plant = Supervisor {
  sense,
  command,
  confirm,
  tick,
  queue,
  cancel,
  status,
  shut_down,
  still_on,
  is_saved,
  ledger,
  mark_saved,
  note,
  has_news,
  take_news,
}

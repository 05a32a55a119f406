// The one Supervisor that all the tasks share.
import ./supervisor { Supervisor }

pub shared port Plant = Supervisor {
  sense,
  command,
  confirm,
  tick,
  queue,
  cancel,
  status,
  is_saved,
  ledger,
  mark_saved,
  note,
  has_news,
  take_news,
}

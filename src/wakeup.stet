// How a task learns that the supervisor has changed.
import tasks

// Is woken by each line for the log, and so by every change to a firing or to a kiln's service. The
// changes that a task waits for and that may log nothing wake it themselves: the end of a save, a
// heater's going on or off, a raised run number, and a handover's being asked for or granted.
pub const plant_changed = tasks.Notify.new()

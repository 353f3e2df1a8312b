// The steps to undo and redo.
import extra/undo { History }
import ./design { Design }
import ./grip { Grip }

// A run of small changes of the same kind is one step.
pub type Run = nudging(Grip) | sliding

var steps = History<Design>.new()
var latest_run: Run? = none

pub live can_undo = @steps.can_undo()
pub live can_redo = @steps.can_redo()

pub fn record(before: Design, run: Run?) {
  if run is none or run != @latest_run { @steps.record(before) }
  @latest_run = run
}

// Returns the design to go back to, if there is one.
pub fn step_back(take version: Design) -> Design? {
  if not @steps.undo(edit version) { return none }
  @latest_run = none
  version
}

pub fn step_forward(take version: Design) -> Design? {
  if not @steps.redo(edit version) { return none }
  @latest_run = none
  version
}

pub fn clear() {
  @latest_run = none
  @steps.clear()
}

// All that's known about the file, as of the last look at it. Nothing here touches the disk.
import system { FsError }
import ./document { Difference }
import ./plan { Plan }

pub type FileState {
  // What was last opened or saved, or none if there's no file yet.
  pub readonly saved: Plan?,
  // The file was opened with figures that aren't its plan's, and no save has succeeded since.
  has_stale_figures: Bool = false,
  // A save has failed or been refused since the last that succeeded, so the file may hold anything.
  pub readonly has_failed_save: Bool = false,
  // What had become of the file when it was last looked at.
  difference: Difference? = none,
  // Whether the offer of R has reached the terminal. replace_offer.stet says when that is.
  pub readonly is_offer_drawn: Bool = false,
}

pub fn FileState.new(saved: Plan?, has_stale_figures: Bool = false) -> FileState {
  FileState { saved, has_stale_figures }
}

// Each delay and response time is shown with its change from this plan's.
pub fn FileState.baseline(self) -> Plan { @saved else Plan.initial() }

// How the file stands against the plan that's on the screen. The first that applies is the status.
pub type Status =
  | changed_elsewhere
  | removed
  | unreadable(FsError)
  | save_failed(Detail?)
  | plan_changed(Detail?)
  | out_of_date
  | no_file_yet
  | saved

// What a save would put right besides the order. If both apply, it's the first.
pub type Detail = stale_figures | new_budgets

pub fn FileState.status(self, plan: Plan) -> Status {
  match @difference {
    some(:changed(_)) => :changed_elsewhere
    some(:removed) => :removed
    some(:unreadable(reason)) => :unreadable(reason)
    none if @has_failed_save => :save_failed(@detail(plan))
    none if plan != @baseline() => :plan_changed(@detail(plan))
    none if @has_stale_figures => :out_of_date
    none if @saved is none => :no_file_yet
    none => :saved
  }
}

fn FileState.detail(self, plan: Plan) -> Detail? {
  if @has_stale_figures { return Detail.stale_figures }
  if plan.budgets != @baseline().budgets { Detail.new_budgets } else { none }
}

// Whether the next start might not show the plan, or the file might not have its figures.
pub fn Status.needs_saving(self) -> Bool { self is not (:saved | :no_file_yet) }

pub fn FileState.note_saved(edit self, plan: Plan) { self = FileState(plan) }

pub fn FileState.note_failed_save(edit self) { @has_failed_save = true }

// An offer is to replace just what was found, so other contents need an offer of their own.
pub fn FileState.note_difference(edit self, difference: Difference?) {
  if difference != @difference { (@difference, @is_offer_drawn) = (difference, false) }
}

pub fn FileState.note_offer(edit self, is_drawn: Bool) { @is_offer_drawn = is_drawn }

// What something else was found to have written in the file.
pub fn FileState.theirs(self) -> [u8]? {
  if @difference is some(:changed(theirs)) { theirs } else { none }
}

// What R may write over, which is only what the screen has warned of.
pub fn FileState.replaceable(self) -> [u8]? {
  if @is_offer_drawn { @theirs() } else { none }
}

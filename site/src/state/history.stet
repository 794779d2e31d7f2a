// The changes that can be undone, which are new grooves and acts of seasoning, with Undo and Redo.
import extra/undo
import ../rules/platter { Platter, Way }
import ../rules/seasoning { Act }
import ./counter

// Seasoning changes the bar of one way, and Undo and Redo switch to that.
type Change = new_groove | seasoning(Way)

data Version { platter: Platter, made_by: Change }

var versions = undo.History<Version>.new()

// The change that made what's on the counter. It goes into `versions` with that, and comes back
// with it.
var latest = Change.new_groove

pub live can_undo = @versions.can_undo()
pub live can_redo = @versions.can_redo()

pub fn set_groove(take next: Platter) {
  if next != counter.order.platter { record(counter.swap_groove(next), :new_groove) }
}

pub fn season(act: Act) {
  before = counter.order.platter
  counter.season(act)
  record_seasoning(before)
}

pub fn unseason() {
  before = counter.order.platter
  counter.unseason()
  record_seasoning(before)
}

fn record_seasoning(take before: Platter) {
  if before != counter.order.platter { record(before, :seasoning(counter.order.way)) }
}

fn record(take before: Platter, take change: Change) {
  @versions.record(Version { platter: before, made_by: @latest })
  @latest = change
}

// Undo takes back the latest change, so it switches to that one's bar before it steps back.
pub fn undo_change() {
  var version = current_version()
  if not @versions.undo(edit version) { return }
  switch_to_latest_bar()
  restore(version)
}

// The change that Redo makes again is the latest only once it has stepped forward.
pub fn redo_change() {
  var version = current_version()
  if not @versions.redo(edit version) { return }
  restore(version)
  switch_to_latest_bar()
}

fn current_version() -> Version { Version { platter: counter.order.platter, made_by: @latest } }

fn restore(version: Version) {
  counter.swap_groove(version.platter)
  @latest = version.made_by
}

fn switch_to_latest_bar() {
  :seasoning(way) = @latest else return
  counter.choose(:grouping(way.meter))
  counter.choose(:recipe(way.recipe))
}

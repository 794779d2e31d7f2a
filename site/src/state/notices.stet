// The notices that tell of what became of some seasoning.
import widgets/toasts

pub fn seasoning_was_lost(bars: Int) {
  toasts.show(
    "Seasoning was lost from {bars.with_noun("bar", "bars")}. "
      + "Your seasoned groove went to Recent. Undo brings it back.",
    kind: :warning,
    duration: 8s,
  )
}

pub fn seasoning_went_to_recent() {
  toasts.show("Your seasoning went to Recent with its groove. Undo brings it back.")
}

// The notices that pop up about seasoning.
import widgets/toasts
import ../rules/plating { Survivor }
import ./counter

pub fn seasoning_was_lost(bars: Int) {
  toasts.show(
    "Seasoning was lost from {bars.with_noun("bar", "bars")}. "
      + "Your seasoned groove went to Recent. Undo brings it back.",
    kind: :warning,
    duration: 8s,
  )
}

pub fn seasoning_went_to_recent() {
  toasts.show("Your seasoning went to Recent with its groove. Undo brings it back.")
}

pub fn pinned_scrapes_stay(scrapes: [Survivor]) {
  places = scrapes.map(hit => counter.place_name(hit.on))
  toasts.show(
    "A pinned scrape is never dropped, so the spatula still plays on {places.join(", ")}.",
    kind: :warning,
    duration: 8s,
  )
}

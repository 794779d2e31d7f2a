import ../rules/meter { Signature }
import ../rules/refit { TooManyPins }
import ../state/counter

// Says why the refit can't be done, and offers the shortest odd bar that would hold the pins.
pub view Refusal(reason: TooManyPins) {
  live roomier = Signature.all
    .filter(it => it != :four_four and it.usual_meter().steps() >= reason.pinned_steps)
    .min_by(it => it.usual_meter().steps())

  <div class="refusal">
    <h2>"Can't do it, hon."</h2>
    <p role="alert">
      "You've pinned hits on {reason.pinned_steps} different steps, and a bar of "
      "{counter.order.way.meter.signature.label()} has only {reason.steps}. "
      "Unpin {(reason.pinned_steps - reason.steps).with_noun("step", "steps")}, or order a longer bar."
    </p>
    if @roomier is some(signature) {
      <button class="primary" on.click={counter.choose(:signature(signature))}>
        "Make it {signature.label()}"
      </button>
    }
  </div>
}

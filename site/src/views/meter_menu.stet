// The choice of a bar's length and grouping.
import ../rules/meter { Signature }
import ../state/counter

pub view MeterMenu() {
  live chosen = counter.order.way.meter

  <section class="panel">
    <h2>"What'll it be?"</h2>
    <div class="choices signatures" role="group" aria-label="Bar length">
      for signature in Signature.all {
        <button
          class.home={signature == :four_four}
          aria-pressed={signature == @chosen.signature}
          on.click={counter.choose(:signature(signature))}
        >
          if signature == :four_four { "Back to 4/4" } else { {signature.label()} }
        </button>
      }
    </div>
    <h3 id="grouped">"Grouped as"</h3>
    <div class="choices groupings" role="group" aria-labelledby="grouped">
      for meter in @chosen.signature.meters() key meter.grouping_label() {
        <button aria-pressed={meter == @chosen} on.click={counter.choose(:grouping(meter))}>
          {meter.grouping_label()}
        </button>
      }
    </div>
  </section>
}

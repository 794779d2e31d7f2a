// The cook's reckoning: what each hit weighs, and what became of it.
import fields
import extra/data_table
import ../rules/journey { Journey }
import ../rules/meter { Meter }
import ../rules/weight
import ../state/counter

pub data Row {
  from: Int,
  stroke: Text,
  role: Text,
  accent: Text,
  weight: Int,
  fate: Text?,
  to: Int?,
}

pub Row is fields.Fields

fn row_of(trip: Journey) -> Row {
  role = weight.role(trip.voice, trip.from)
  Row {
    from: trip.from,
    stroke: if trip.hit.is_pinned { "{trip.voice.stroke}, pinned" } else { trip.voice.stroke },
    role: "{role.name} ({role.weight})",
    accent: "{trip.hit.accent.name} (×{trip.hit.accent.weight})",
    weight: trip.weight(),
    fate: trip.fate.map(fate => Text(fate.name)),
    to: trip.to,
  }
}

pub view Ticket() {
  // The table measures itself, so it is left out until someone wants it.
  var was_opened = false

  <details class="panel ticket" on.toggle={@was_opened = true}>
    <summary>"The ticket: how each hit was weighed"</summary>
    <p>
      "A hit's weight is its role times its accent. Hits on one step travel together and pool their "
      "weight. When steps compete for a place, the heavier one usually wins, and a pinned one is never dropped."
    </p>
    if @was_opened { <HitTable/> }
  </details>
}

view HitTable() {
  live columns = [
    data_table.column("from", "Was on", width: 104),
    data_table.column("stroke", "Stroke", width: 176),
    data_table.column("role", "Role", width: 128),
    data_table.column("accent", "Accent", width: 112),
    data_table.column("weight", "Weight", width: 112),
    data_table.column("fate", "Fate", width: 92),
    data_table.column("to", "Now on", width: 92),
  ]
  live rows = counter.journeys.map(row_of)
  live table = data_table.table(
    @rows,
    row => "{row.from} {row.stroke}",
    @columns,
    default_sort: "from",
    is_paged: false,
  )

  <data_table.Table
    table={@table}
    label="Hits"
    empty="There are no hits to weigh just now."
    cards={false}
    style.max-height="36rem"
  >
    view cell(row, field) {
      match field {
        "from" => "{journey.count_name(row.from)}"
        "to" => if row.fate is not none { "{landing_name(row.to, counter.order.way.meter)}" }
        "weight" => <span class="heft" style.width="{16 + 3 * row.weight}px">{row.weight}</span>
        else => "{@table.cell_text(row, field)}"
      }
    }
  </data_table.Table>
}

fn landing_name(to: Int?, meter: Meter) -> Text {
  journey.count_name(to else return "–", meter.signature.steps_per_count)
}

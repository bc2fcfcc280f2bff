// The parts of the report that are about pouring: the vents to cut, and what to mix.
import fields
import extra/data_table
import ./bench
import ./materials
import ./words

pub view Vents() {
  <section>
    <h2>"Vents"</h2>
    if bench.pockets.is_empty() {
      <p class="muted">"None needed. Air rises out through the opening."</p>
    } else {
      <ul class="findings vents">
        for index, pocket in bench.pockets key index {
          pieces = pocket.pieces_to_cut(bench.master, bench.plan.mold)
          <li>
            <b class="tag of-vent">"V{index + 1}"</b>
            <div>
              <span>{words.vent_place(pocket.from_opening)}</span>
              <small>{words.vent_detail(pocket, pieces)}</small>
            </div>
          </li>
        }
      </ul>
      <p class="muted footnote">"Measured with the mold standing as it does under Pour."</p>
    }
  </section>
}

data Line { material: Text, volume: Text, weight: Text }
Line is fields.Fields

const columns: List<data_table.Column> = [
  data_table.column("material", "Material", sortable: false),
  data_table.column("volume", "Volume", sortable: false, numeric: true),
  data_table.column("weight", "Weight", sortable: false, numeric: true),
]

pub view Quantities() {
  live amounts = materials.estimate(bench.master, bench.plan.mold) + materials.wax_for(bench.design)
  live lines = @amounts.map(amount => Line {
    material: amount.material.label,
    volume: words.rough(amount.ml, "mL", "L"),
    weight: words.rough(amount.grams(), "g", "kg"),
  })

  live table = data_table.table(@lines, line => line.material, columns)
  live water_ml = @amounts.first_where(amount => amount.material == :shell)?.water_ml() else 0.0

  <section class="quantities">
    <h2>"Rough quantities"</h2>
    if bench.plan.flaw is none {
      <data_table.Table table={@table} label="Rough quantities" cards={false}/>
      <p class="muted footnote">
        "For a fossil {bench.design.settings.length_mm} mm long, "
        "with {materials.spare_percent}% spare. "
        "Mix the plaster into {words.rough(@water_ml, "mL", "L")} of water."
      </p>
    } else {
      <p class="muted">"There are none until the mold can be built."</p>
    }
  </section>
}

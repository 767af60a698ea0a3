// The notebook's list of records, with the newest first.
import fields
import icons { Icon }
import extra/data_table
import ../lab
import ../notebook/record { Record, Sketch }
import ../rules/grid { columns, rows }
import ./arrivals { Swatch }
import ./clock { clock }

// A record as the list words it.
data Entry {
  number: Int,
  maze: Text,
  appetite: Text,
  spread: Text,
  cells: Text,
  length: Text,
  arrived: Text,
  tenth: Text,
  change: Text,
}

Entry is fields.Fields

fn Entry.of(record: Record) -> Entry {
  per_mille = record.samples[record.seconds()].arrived_per_mille()
  Entry {
    number: record.number,
    maze: record.layout.title,
    appetite: record.conditions.appetite.title,
    spread: record.conditions.spread.title,
    cells: record.samples[0].fates.cell_count().with_commas(),
    length: clock(record.seconds()),
    arrived: "{per_mille / 10}.{per_mille % 10}%",
    tenth: record.tenth_arrived_at().map(second => clock(second)) else "never",
    change: record.changed_at.map(second => "Changed at {clock(second)}") else "",
  }
}

live by_number = Map.of(lab.notebook.records(), record => (record.number, record))

pub view Records() {
  live headings = [
    data_table.column("number", "Record", sortable: false, cell_class: "run"),
    data_table.column("maze", "Maze", sortable: false, cell_class: "maze"),
    data_table.actions_column("Delete"),
    data_table.column("picture", "Picture", cell_class: "picture", has_data: false),
    data_table.column("appetite", "Appetite", sortable: false, cell_class: "figure"),
    data_table.column("spread", "Spread", sortable: false, cell_class: "figure"),
    data_table.column("cells", "Cells", sortable: false, cell_class: "figure"),
    data_table.column("length", "Length", sortable: false, cell_class: "figure"),
    data_table.column("arrived", "Arrived", sortable: false, cell_class: "figure"),
    data_table.column("tenth", "10% at", sortable: false, cell_class: "figure"),
    data_table.column("change", "Changed", sortable: false, cell_class: "change"),
  ]
  live table = data_table.table(
    lab.notebook.records().reversed().map(Entry.of),
    entry => "{entry.number}",
    @headings,
  )

  <data_table.Table
    table={@table}
    label="Records"
    class="records in-pane"
    empty="To get a record, Release cells into a fresh maze yourself, or drop some with the Pipette."
  >
    view cell(entry, field) {
      match field {
        "number" => <Tick number={entry.number}/>
        "picture" => if @by_number.get(entry.number) is some(record) {
          <Picture sketch={record.sketch}/>
        }
        "actions" => <Delete number={entry.number}/>
        else => "{@table.cell_text(entry, field)}"
      }
    }
  </data_table.Table>
  if @table.page_count > 1 { <data_table.Footer table={@table}/> }
}

view Tick(number: Int) {
  <label>
    <input
      type="checkbox"
      aria-label="Record {number}"
      checked={lab.notebook.is_ticked(number)}
      on.change={lab.tick(number, checked)}
    />
    <b>"{number}"</b>
    <Swatch number={number}/>
  </label>
}

view Delete(number: Int) {
  if lab.notebook.present?.number == number {
    <small>"Recording"</small>
  } else {
    <button
      class="ghost icon small"
      aria-label="Delete record {number}"
      data-tip="Delete"
      on.click={lab.delete(number)}
    >
      <Icon name={icons.trash_2}/>
    </button>
  }
}

view Picture(sketch: Sketch) {
  live scores = sketch.labels.map(label => "{label.fooled.with_commas()} fooled")

  <svg
    class="sketch"
    viewBox="0 0 {columns} {rows}"
    role="img"
    aria-label={(["The maze"] + @scores).join("; ")}
  >
    <path class="passages" d={sketch.passages.path()}/>
    <path class="reservoirs" d={sketch.reservoirs.path()}/>
    for k, label in sketch.labels key k {
      // A score near the rim is moved in, so that it isn't cut off.
      <text x={label.at.x.clamp(18, columns - 18)} y={label.at.y.clamp(8, rows - 8)}>
        {label.fooled.with_commas()}
      </text>
    }
  </svg>
}

// The keeper's table of every stone.
import fields
import extra/data_table
import ../board { Record }
import ../study { Stage }
import ../transcript

data Entry {
  id: Int,
  plot: Text,
  whereabouts: Text,
  text: Text,
  stage: Stage,
  readers: Int,
  agreed: Int,
  flags: Int,
}

pub Entry is fields.Fields

pub view Register(records: List<Record>, on.open: Int) {
  live columns = [
    data_table.column("plot", "Plot"),
    data_table.column("whereabouts", "Where it is"),
    data_table.column("text", "Transcription", sortable: false),
    data_table.column("stage", "Stage"),
    data_table.column("readers", "Readers", numeric: true),
    data_table.column("agreed", "Agreed", numeric: true),
    data_table.column("flags", "Date flags", numeric: true),
  ]
  live table =
    data_table.table(records.map(entry_for), entry => "{entry.id}", @columns, default_sort: "plot")

  <section class="register">
    <header>
      <h2>"All stones"</h2>
      <data_table.Search table={@table} label="Search the stones"/>
    </header>
    <data_table.Table table={@table} label="All stones" empty="There are no stones on the board.">
      view cell(entry, field) {
        match field {
          "plot" => <button
            class="link row-link"
            aria-label="Open {entry.plot}"
            on.click={on.open(entry.id)}
          >
            {entry.plot}
          </button>
          "text" => <span class="excerpt">{entry.text}</span>
          "stage" => <span class="stage-name stage-{entry.stage.name}">{entry.stage.label}</span>
          "agreed" => "{entry.agreed}%"
          "flags" => if entry.flags > 0 { <span class="badge danger">"{entry.flags}"</span> }
          else => "{@table.cell_text(entry, field)}"
        }
      }
    </data_table.Table>
    <data_table.Footer table={@table}/>
  </section>
}

fn entry_for(record: Record) -> Entry {
  Entry {
    id: record.id,
    plot: record.label.plot,
    whereabouts: record.label.whereabouts,
    text: transcript.bracketed(record.study.spots).replace("\n", " / "),
    stage: record.stage(),
    readers: record.study.collation.rows.size,
    agreed: record.study.agreed_percent(),
    flags: record.study.flags.size,
  }
}

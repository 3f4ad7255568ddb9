// Every moment of the day, to sort and search.
import browser
import icons { Icon }
import extra/data_table { FilterOption }
import ../rules/clock { time_text }
import ../rules/day { Kind }
import ../state/focus
import ../state/study
import ./moment_rows { MomentRow }

live rows = focus.all_pitches.map(position => moment_rows.of_pitch(study.report, position))

live kinds = Kind.all.map(kind => FilterOption { value: kind.name, label: kind.label })

live columns = [
  data_table.column("title", "Moment", cell_class: "wrap", also_shows: ["product"]),
  data_table.column("kind", "Kind", options: @kinds),
  data_table.column("start", "On air", searchable: false),
  data_table.column(
    "counted_minutes",
    "Minutes counted",
    cell_class: "wide-only",
    searchable: false,
  ),
  data_table.column("orders", "Credited", cell_class: "wide-only", searchable: false),
  data_table.column("rate", "Orders a minute", searchable: false),
]

pub view MomentTable() {
  var query = data_table.Query { page_size: 10 }
  live table = data_table.table(
    @rows,
    row => "{row.position}",
    @columns,
    @query,
    default_sort: "-rate",
    on.query: @query = value,
  )

  <section class="panel moments" aria-label="Moments">
    <header class="row">
      <h2>"The day's moments"</h2>
      <button class="small end" on.click={download()}>
        <Icon name={icons.download}/>"Download CSV"
      </button>
    </header>
    <data_table.Toolbar table={@table}/>
    <data_table.Table table={@table} label="The day's moments" cell={Cell}/>
    <data_table.Footer table={@table}/>
  </section>
}

view Cell(row: MomentRow, field: Text) {
  match field {
    "title" => {
      <button
        class="plain row-link"
        aria-current={focus.pinned == row.position}
        on.click={focus.jump_to(row.position)}
      >
        {row.title}
      </button>
      <small class="product">{row.product}</small>
    }
    "kind" => <span class="swatch kind-{row.kind.name}">{row.kind.label}</span>
    "start" => "{time_text(row.start)}"
    "counted_minutes" => {
      (counted, aired) = (row.counted_minutes.to_fixed(1), row.aired_minutes.to_fixed(1))
      <span>
        {counted} if counted != aired { <small>" of {aired}"</small> }
      </span>
    }
    "orders" => "{row.orders.with_commas()}"
    else => {
      <span>
        <b>{row.rate?.to_fixed(1) else "Not rated"}</b>
        if row.margin is some(margin) { <small>" ±{margin.to_fixed(1)}"</small> }
      </span>
    }
  }
}

fn download() {
  Files.download(File([moment_rows.to_csv(study.report)], "pitch-response.csv"))
}

// The figures by which arrivals are directed.
import fields
import extra/data_table
import ../console
import ../sim/morning { Morning }

data Row { section: Text, free: Int, leaving: Int, sent: Int, room: Int }
Row is fields.Fields

fn rows_of(morning: Morning) -> List<Row> {
  morning.outlooks(false).map(outlook => Row {
    section: outlook.section.letter
      + if morning.is_open(outlook.section) { "" } else { " (closed)" },
    free: outlook.free,
    leaving: outlook.leaving,
    sent: outlook.sent,
    room: outlook.room(),
  })
}

pub view SectionTable() {
  live columns = [
    data_table.column("section", "Section", sortable: false),
    data_table.column("free", "Free", sortable: false, numeric: true),
    data_table.column("leaving", "Leaving", sortable: false, numeric: true),
    data_table.column("sent", "Sent", sortable: false, numeric: true),
    data_table.column("room", "Room", sortable: false, numeric: true, cell_class: "room"),
  ]
  live table = data_table.table(rows_of(console.morning), row => row.section, @columns)
  live accessible_free = console.morning.outlooks(true).sum(outlook => outlook.free)

  <data_table.Table table={@table} label="Sections" cards={false} class="sections"/>
  <p class="hint">
    "Room is the free spaces, plus families heading for their cars, less the cars already sent. Each arrival is sent to the open section with the most. If all are full, it's sent to one that will have room later."
  </p>
  <p class="hint accessible-count">
    "Accessible spaces are counted apart: {@accessible_free} of 12 free."
  </p>
}

// The table of earlier tries on this staircase, any of which can be set up again.
import fields
import extra/data_table
import widgets/dialog
import ./game
import ./hand { Throw }
import ./notebook { Try }
import ./spring { Design }

data Row {
  number: Int,
  length: Int,
  stiffness: Int,
  arch: Int,
  flick: Int,
  strides: Int,
  result: Text,
}

Row is fields.Fields

fn row_of(number: Int, entry: Try) -> Row {
  Throw { design: Design { length, stiffness }, arch, flick } = entry.throw
  Row { number, length, stiffness, arch, flick, strides: entry.strides, result: result_of(entry) }
}

fn result_of(entry: Try) -> Text {
  place = if entry.step == 0 {
    "at the top"
  } else if entry.step == entry.course.stairs().floor_step() {
    "at the bottom"
  } else {
    "on step {entry.step}"
  }

  match entry.outcome {
    :home => "Home"
    :stall => "Stalled {place}"
    :tumble => "Tumbled {place}"
  }
}

pub view TriesDialog(on.close) {
  live rows = List.filled_by(game.tries.size, i => row_of(i + 1, game.tries[i]))
  live columns = [
    data_table.column("number", "Try", width: 72, numeric: true),
    data_table.column("length", "Length", width: 88, numeric: true),
    data_table.column("stiffness", "Stiffness", width: 100, numeric: true),
    data_table.column("arch", "Arch", width: 76, numeric: true),
    data_table.column("flick", "Flick", width: 76, numeric: true),
    data_table.column("strides", "Strides", width: 90, numeric: true),
    data_table.column("result", "Result", width: 176),
    data_table.actions_column("Set up", width: 84),
  ]
  live table = data_table.table(
    @rows,
    row => "{row.number}",
    @columns,
    default_sort: "-number",
    is_paged: false,
  )

  fn set_up(number: Int) {
    if game.tries.get(number - 1) is some(entry) { game.choose(entry.throw) }
    on.close()
  }

  <dialog.Dialog class="tries light" aria-label="Your tries" on.close={on.close()}>
    <header class="row">
      <h2>"Your tries: {game.course.title()}"</h2>
      <button class="end" on.click={on.close()}>"Close"</button>
    </header>
    <data_table.Table table={@table} label="Tries" empty="You haven't tried this staircase yet.">
      view cell(row, field) {
        if field == "actions" {
          <button class="small" aria-label="Set up try {row.number}" on.click={set_up(row.number)}>
            "Set up"
          </button>
        } else {
          "{@table.cell_text(row, field)}"
        }
      }
    </data_table.Table>
  </dialog.Dialog>
}

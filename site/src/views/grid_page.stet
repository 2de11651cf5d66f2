// The notebook's grid, where weights are ruled out for each councilor.
import fields
import icons { Icon }
import extra/data_table
import extra/data_table/cells { Cell }
import ../cast { full_name, seated_at }
import ../game
import ../rules/coalition { Seat, seat_count, seats }
import ../rules/grid { Square }
import ./brass { BrassWeight }
import ./portrait { Cameo }

data Line { seat: Seat }
Line is fields.Fields

const lines = seats.map(seat => Line { seat })

// A weight's column is named by its position in the charter.
live columns = [data_table.column("seat", "Councilor", sortable: false)] + List.filled_by(
  game.charter.brass.size,
  at => data_table.column("{at}", "{game.charter.brass[at]}", has_data: false),
)

pub view GridPage() {
  // Tab stops at just this one of the squares, and the arrows go to the rest.
  var current = Cell { line: 0, column: 0 }
  live sheet = data_table.table(lines, line => "{line.seat}", @columns)

  <data_table.Table
    table={@sheet}
    label="Who holds which weight"
    class="ledger weight-grid"
    cards={false}
  >
    view header(_, column) {
      if column.field.to_int() is some(at) {
        <th scope="col" class="weight"><BrassWeight votes={game.charter.brass[at]}/></th>
      } else {
        <th scope="col" class="name"><span class="sr-only">{column.label}</span></th>
      }
    }
    view cell(line, field) {
      if field.to_int() is some(at) {
        <SquareButton cell={Cell { line: line.seat, column: at }} current={edit @current}/>
      } else {
        <span class="who">
          <span aria-hidden="true"><Cameo seat={line.seat}/></span>{seated_at(line.seat).surname}
        </span>
      }
    }
  </data_table.Table>
  <p class="note">
    if game.is_sworn {
      "You’ve sworn, so the grid can’t be changed."
    } else {
      "Pick a square to cross it out or restore it. That’s free."
      <span class="wide-only">" The arrow keys move among them."</span>
    }
  </p>
}

view SquareButton(cell: Cell, edit current: Cell) {
  live square = Square { seat: cell.line, votes: game.charter.brass[cell.column] }
  live is_crossed = game.crosses.has(@square)

  // After the oath it still takes the focus, so that the grid can be read by keyboard.
  <button
    id="square-{cell.line}-{cell.column}"
    class="plain square"
    tabindex={if cell == @current { 0 } else { -1 }}
    aria-label="Cross out {@square.votes} for {full_name(@square.seat)}"
    aria-pressed={@is_crossed}
    aria-disabled={game.is_sworn}
    on.focus={@current = cell}
    on.keydown={move_focus(cell, event)}
    on.click={game.toggle_cross(@square)}
  >
    if @is_crossed { <Icon name={icons.x}/> }
  </button>
}

fn move_focus(from: Cell, event: KeyEvent) {
  move = cells.move_for(event.key, event.ctrl or event.meta, false) else return
  event.prevent_default()
  last = Cell { line: seat_count - 1, column: game.charter.brass.size - 1 }
  to = from.after(move, last, seat_count)
  Window.focus("square-{to.line}-{to.column}")
}

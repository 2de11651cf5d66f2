// The notebook's grid, where the player and the clerk rule out weights for each councilor.
import fields
import icons { Icon }
import extra/data_table
import extra/data_table/cells { Cell }
import ../cast { full_name, listed, seated_at }
import ../game { Reply }
import ../rules/coalition { Seat, seat_count, seats }
import ../rules/grid { Square }
import ./brass { BrassWeight }
import ./portrait { Cameo, ClerkPortrait }
import ./spending_button { SpendingButton }
import ./terms { Terms }

data Line { seat: Seat }
Line is fields.Fields

const lines = seats.map(seat => Line { seat })

// A weight's column is named by its position in the charter.
live columns = [data_table.column("seat", "Councilor", sortable: false)]
  + List.filled_by(game.charter.brass.size, at => {
    data_table.column("{at}", "{game.charter.brass[at]}", has_data: false)
  })
  + [data_table.column("favor", "Look into", has_data: false)]

pub view GridPage() {
  <div id="grid" role="group" tabindex="-1" aria-label="The grid" aria-describedby="grid-remark">
    <Sheet/>
    <ul class="legend">
      <li><span class="sample"><Marks is_crossed={true}/></span>"Your cross"</li>
      <li><span class="sample"><Marks is_struck={true}/></span>"His strike"</li>
      <li><span class="sample"><Marks is_crossed={true} is_unproven={true}/></span>"Unproven"</li>
    </ul>
    <div class="aside">
      <div class="clerk-frame" aria-hidden="true"><ClerkPortrait/></div>
      <p id="grid-remark">
        <span role="status">
          if game.reply is some(reply) { <Answer reply={reply}/> }
        </span>
        if game.reply is none { <Directions/> }
      </p>
    </div>
    <p class="note"><Terms id="grid-terms"/></p>
  </div>
}

view Sheet() {
  // Tab stops at just this one of the squares, and the arrows go to the rest.
  var current = Cell { line: 0, column: 0 }
  live sheet = data_table.table(lines, line => "{line.seat}", @columns)

  <data_table.Table
    table={@sheet}
    label="Who holds which weight"
    class="ledger weight-grid"
    cards={false}
  >
    view header(_, column) {
      if column.field.to_int() is some(at) {
        <th scope="col" class="weight"><BrassWeight votes={game.charter.brass[at]}/></th>
      } else if column.field == "favor" {
        <th scope="col" class="favor">{column.label}</th>
      } else {
        <th scope="col" class="name"><span class="sr-only">{column.label}</span></th>
      }
    }
    view cell(line, field) {
      if field.to_int() is some(at) {
        <SquareButton cell={Cell { line: line.seat, column: at }} current={edit @current}/>
      } else if field == "favor" {
        <LookButton seat={line.seat}/>
      } else {
        <span class="who">
          <span aria-hidden="true"><Cameo seat={line.seat}/></span>{seated_at(line.seat).surname}
        </span>
      }
    }
  </data_table.Table>
}

view SquareButton(cell: Cell, edit current: Cell) {
  live square = Square { seat: cell.line, votes: game.charter.brass[cell.column] }
  live is_crossed = game.crosses.has(@square)
  live is_struck = game.struck.has(@square)
  live is_unproven = game.unproven.has(@square)
  live verdict = if @is_struck {
    ", struck by the clerk"
  } else if @is_unproven {
    ", unproven"
  } else {
    ""
  }

  // After the oath it still takes the focus, so that the grid can be read by keyboard.
  <button
    id="square-{cell.line}-{cell.column}"
    class="plain square"
    tabindex={if cell == @current { 0 } else { -1 }}
    aria-label="Cross out {@square.votes} for {full_name(@square.seat)}{@verdict}"
    aria-pressed={@is_crossed}
    aria-disabled={game.is_sworn}
    on.focus={@current = cell}
    on.keydown={move_focus(cell, event)}
    on.click={game.toggle_cross(@square)}
  >
    <Marks is_crossed={@is_crossed} is_struck={@is_struck} is_unproven={@is_unproven}/>
  </button>
}

fn move_focus(from: Cell, event: KeyEvent) {
  if event.alt { return }
  move = cells.move_for(event.key, event.ctrl or event.meta, false) else return
  event.prevent_default()
  last = Cell { line: seat_count - 1, column: game.charter.brass.size - 1 }
  to = from.after(move, last, seat_count)
  Window.focus("square-{to.line}-{to.column}")
}

// The clerk inks a whole square in, and the player's pencil makes a cross.
view Marks(is_crossed: Bool = false, is_struck: Bool = false, is_unproven: Bool = false) {
  <svg class="marks" viewBox="0 0 24 24" aria-hidden="true">
    if is_struck {
      <path class="strike" d="M1 9l8-8M1 16l15-15M1 23l22-22M8 23l15-15M15 23l8-8"/>
    }
    if is_crossed {
      <path
        class="cross"
        d={if is_unproven { "M3 10l10 10M13 10l-10 10" } else { "M6 6l12 12M18 6l-12 12" }}
      />
    }
    if is_unproven { <text class="flag" x="18" y="14">"?"</text> }
  </svg>
}

view LookButton(seat: Seat) {
  live is_kept = game.tonight.favors.has(:inquiry(seat))
  live label = "Look into {full_name(seat)}{if @is_kept { " again, for free" } else { "" }}"

  <SpendingButton
    class="plain brass-button look"
    class.kept={@is_kept}
    aria-label={@label}
    aria-describedby="grid-terms"
    data-tip={@label}
    disabled={game.is_sworn}
    on.click={game.look_into(seat)}
  >
    <Icon name={if @is_kept { icons.check } else { icons.search }}/>
  </SpendingButton>
}

view Directions() {
  if game.is_sworn {
    "You’ve sworn, so the grid can’t be changed."
  } else {
    "Pick a square to cross it out or restore it, for free. As a favor, I’ll look into a councilor: "
    "pick the glass at the end of their row."
    <span class="wide-only">" The arrow keys move among the squares."</span>
  }
}

view Answer(reply: Reply) {
  live struck = in_row(game.struck, reply.seat)
  live unproven = in_row(game.unproven, reply.seat)

  if @struck.is_empty() {
    <b>"I can strike nothing for {full_name(reply.seat)} yet. "</b>"There’s no charge."
  } else {
    <b>"For {full_name(reply.seat)}, I strike {listed(@struck)}. "</b>
    if not @unproven.is_empty() { "Your crossing out of {listed(@unproven)} is unproven. " }
    if reply.was_charged {
      "I’ll keep the row up to date."
    } else {
      "I keep this row already, so there’s no charge."
    }
  }
}

fn in_row(squares: [Square], seat: Seat) -> List<Text> {
  game.charter.brass.filter(votes => squares.has(Square { seat, votes })).map(votes => "{votes}")
}

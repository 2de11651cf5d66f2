// The minutes: who backed each motion, and how it ended.
import fields
import extra/data_table
import ../agenda
import ../cast { Councilor }
import ../game
import ../rules/clerk { Minute }
import ../rules/coalition { Coalition, Seat, includes }
import ./portrait { Cameo }

data Line { number: Int, supporters: Coalition, passed: Bool }
Line is fields.Fields

fn newest_first(minutes: [Minute]) -> List<Line> {
  var lines = List<Line>()
  for at, minute in reverse minutes {
    lines.push(Line { number: at + 1, supporters: minute.supporters, passed: minute.passed })
  }

  lines
}

live columns = [data_table.column("number", "No.", sortable: false)]
  + Councilor.all.map(who => data_table.column(who.name, who.surname, has_data: false))
  + [data_table.column("sum", "Your sum", has_data: false), data_table.column("passed", "Result")]

pub view MinuteBook() {
  live book = data_table.table(newest_first(game.minutes), line => "{line.number}", @columns)

  <data_table.Table
    table={@book}
    label="Minutes"
    class="ledger minute-book"
    cards={false}
    empty="Nothing yet. Pick councilors until the clerk says that it could go either way."
  >
    view header(index, column) {
      if Councilor.from_name(column.field) is some(who) {
        <th scope="col" class="face" data-tip={who.surname}><Cameo seat={Int(who)}/></th>
      } else {
        <data_table.Header table={@book} index={index} column={column}/>
      }
    }
    view cell(line, field) { <Cell line={line} field={field}/> }
  </data_table.Table>
}

view Cell(line: Line, field: Str) {
  if Councilor.from_name(field) is some(who) {
    <Vote line={line} seat={Int(who)}/>
  } else if field == "number" {
    <button
      class="link recall"
      aria-label="Gather the supporters of motion {line.number}"
      data-tip={agenda.motion(game.tonight.number, line.number - 1)}
      on.click={game.gather(line.supporters)}
    >
      "{line.number}"
    </button>
  } else if field == "sum" {
    <Sum minute={Minute { supporters: line.supporters, passed: line.passed }}/>
  } else if line.passed {
    <b class="result passed">"Passed"</b>
  } else {
    <b class="result">"Failed"</b>
  }
}

// What the supporters' votes come to, by the player's own weights.
view Sum(minute: Minute) {
  match game.penciled.tally(minute.supporters) {
    none => <span class="absent">"?"</span>
    some(votes) if game.penciled.contradicts(game.charter.threshold, minute) => <b class="clash">
      "{votes} ✗"
    </b>
    some(votes) => "{votes}"
  }
}

view Vote(line: Line, seat: Seat) {
  if includes(line.supporters, seat) {
    <span class="aye" class.passed={line.passed} role="img" aria-label="Aye">
      if game.penciled.guess(seat) is some(votes) { "{votes}" } else { "✓" }
    </span>
  } else {
    <span class="absent" role="img" aria-label="No">"·"</span>
  }
}

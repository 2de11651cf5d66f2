// The next morning's paper, which prints the secret and judges the player.
import icons { Icon }
import extra/data_table
import widgets/dialog
import ../cast { full_name }
import ../game
import ../invitation
import ../rules/sitting { Report }
import ../story { Profile }
import ./new_council { NewCouncil }
import ./portrait { Cameo }
import ./review { Review }

pub view Gazette(report: Report, on.close) {
  var is_convening = false
  live is_correct = report.misjudged.is_empty()

  <dialog.Dialog class="gazette" aria-label="The Morning Gazette" on.close={on.close()}>
    <p class="masthead">"The Morning Gazette"</p>
    <h2 tabindex="-1" autofocus>{story.headline(@is_correct, report.fate)}</h2>
    <div class="verdicts">
      <Column title="The weights" is_won={@is_correct}>{story.on_the_weights(report)}</Column>
      <Column title="The bill" is_won={report.fate == :bargain}>{story.on_the_bill(report)}</Column>
      <Column title="The pace" is_won={report.is_on_pace}>
        "You put {game.minutes.size.with_noun("motion", "motions")} "
        "and asked {game.tonight.favors.size.with_noun("favor", "favors")}. "
        if not game.tonight.favors.is_empty() { "A favor counts as a motion. " }
        "The clerk says that he’d have had the right weights in {report.puzzle.par}."
      </Column>
    </div>
    <PowerTable profiles={story.profiles(report)}/>
    <p class="footnote">
      "Votes aren’t power. The other six can vote in 64 ways, and a councilor’s power is how many of "
      "those leave the result up to them."
    </p>
    if not game.minutes.is_empty() { <Review/> }
    <footer>
      <button on.click={on.close()}>"Back to the chamber"</button>
      <Challenge key={(report.puzzle.level, report.puzzle.number)}/>
      <button class="primary" on.click={@is_convening = true}>"Play again"</button>
    </footer>
  </dialog.Dialog>
  if @is_convening { <NewCouncil on.close={@is_convening = false}/> }
}

// An open paper can turn to another charter, as after Back, so this is keyed to start over then.
view Challenge() {
  var link = invitation.link()
  var was_copied: Bool? = none

  if @was_copied == false {
    <input readonly autofocus aria-label="A link to this charter" value={@link}/>
  } else {
    <button aria-live="polite" on.click={@was_copied = await Clipboard.write(@link)}>
      if @was_copied is none { "Copy a link to this charter" } else { "Copied" }
    </button>
  }
}

view Column(title: Str, is_won: Bool, children: view()) {
  <section>
    <h3 class="caption">
      <span
        class="star"
        class.won={is_won}
        role="img"
        aria-label={if is_won { "Won" } else { "Missed" }}
      >
        <Icon name={if is_won { icons.star } else { icons.x }}/>
      </span>
      {title}
    </h3>
    <p>children()</p>
  </section>
}

live columns = [
  data_table.column("seat", "Councilor", sortable: false),
  data_table.column("votes", "True votes", sortable: false),
  data_table.column("guess", "You swore", sortable: false),
  data_table.column("casting_votes", "Power", sortable: false),
]

view PowerTable(profiles: List<Profile>) {
  live council = data_table.table(profiles, profile => "{profile.seat}", @columns)
  live greatest = profiles.map(profile => profile.casting_votes).max() else 1

  <data_table.Table table={@council} label="The true weights" class="ledger" cards={false}>
    view cell(profile, field) {
      match field {
        "seat" => <span class="who">
          <Cameo seat={profile.seat}/>
          <span>"{full_name(profile.seat)} " <i>{profile.label}</i></span>
        </span>
        "votes" => <b>"{profile.votes}"</b>
        "guess" => "{profile.guess}"
        else => <span class="power">
          <span class="bar" style.width="{70 * profile.casting_votes / @greatest}%"></span>
          "{profile.casting_votes}"
        </span>
      }
    }
  </data_table.Table>
}

// The clerk's desk: the business in hand, what he has to say about it, and the next step.
import icons { Icon }
import ../agenda
import ../game
import ../rules/bill { Prices }
import ../rules/coalition { nobody }
import ../rules/sitting { Report }
import ./favors { Favors }
import ./gazette { Gazette }
import ./portrait { ClerkPortrait }
import ./speech { Speech }
import ./spending_button { SpendingButton }

pub view Desk() {
  <div class="desk" id="desk" tabindex="-1">
    <div class="business paper">
      if game.tonight.prices is some(prices) {
        <RealBill prices={prices}/>
      } else if game.has_motions or game.news is not none {
        <Motion/>
      } else {
        <Item
          heading="Any other business"
          wording="That somebody tell us how many votes we all have."
        />
      }
    </div>
    <div class="clerk-frame"><ClerkPortrait/></div>
    <p class="speech" role="status"><Speech/></p>
    <NextStep/>
    <Favors/>
  </div>
}

view NextStep() {
  if game.report is some(report) {
    <Newsstand report={report}/>
  } else if game.has_motions {
    <SpendingButton
      class="brass-button gavel"
      disabled={not game.can_put_motion}
      on.click={game.put_motion()}
    >
      <Icon name={icons.gavel}/>"Call the vote"
    </SpendingButton>
  } else if game.is_sworn {
    <button class="brass-button gavel" disabled={not game.can_put_bill} on.click={game.put_bill()}>
      <Icon name={icons.gavel}/>"Put the bill"
    </button>
  } else {
    <button class="brass-button gavel" on.click={Window.focus("votes-0")}>
      <Icon name={icons.feather}/>"Propose weights"
    </button>
  }
}

view Newsstand(report: Report) {
  var is_reading = false

  <button class="brass-button gavel" on.click={@is_reading = true}>
    <Icon name={icons.newspaper}/>"Read the Gazette"
  </button>
  if @is_reading {
    <Gazette report={report} on.close={@is_reading = false}/>
  }
}

view Item(heading: Str, wording: Str) {
  <div class="item">
    <h2 class="caption">{heading}</h2>
    <p class="wording">{wording}</p>
  </div>
}

view Motion() {
  live position = game.minutes.size - (if game.news is none { 0 } else { 1 })

  <Item heading="Motion {@position + 1}" wording={agenda.motion(game.tonight.number, @position)}/>
  if game.news is some(news) {
    <Stamp has_passed={news.passed}/>
  } else {
    <Forecast/>
  }
}

view RealBill(prices: Prices) {
  <Item heading="The real bill" wording={agenda.real_bill(game.tonight.number)}/>
  <p class="reckoning cost">
    <strong>"{bill.cost(prices, game.supporters)} "</strong>"guineas in all"
  </p>
  if game.report is some(report) {
    <Stamp has_passed={report.fate != :defeated}/>
  } else {
    <Forecast/>
  }
}

view Stamp(has_passed: Bool) {
  <span class="stamp" class.passed={has_passed}>
    if has_passed { "Passed" } else { "Failed" }
  </span>
}

view Forecast() {
  if game.supporters != nobody and game.penciled.tally(game.supporters) is some(votes) {
    <p class="reckoning forecast" class.enough={votes >= game.charter.threshold}>
      <strong>"{votes.with_noun("vote", "votes")} "</strong>"by your weights, "
      <span>"with {game.charter.threshold} needed"</span>
    </p>
  }
}

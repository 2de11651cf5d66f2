// The clerk's desk: the business in hand, what he has to say about it, and the next step.
import icons { Icon }
import ../agenda
import ../cast { surnames }
import ../game
import ../gossip
import ../rules/coalition { nobody }
import ../warning
import ./portrait { ClerkPortrait }

pub view Desk() {
  <div class="desk">
    <div class="business paper"><Motion/></div>
    <div class="clerk"><ClerkPortrait/></div>
    <p class="speech" role="status"><Advice/></p>
    <button class="gavel" disabled={not game.can_put_motion} on.click={game.put_motion()}>
      <Icon name={icons.gavel}/>"Call the vote"
    </button>
  </div>
}

view Motion() {
  live decided = if game.news is not none { game.minutes.last() } else { none }
  live position = game.minutes.size - (if @decided is none { 0 } else { 1 })

  <div>
    <h2 class="caption">"Motion {@position + 1}"</h2>
    <p class="wording">{agenda.motion(game.tonight.number(), @position)}</p>
  </div>
  if @decided is some(minute) {
    <span class="stamp" class.passed={minute.passed}>
      if minute.passed { "Passed" } else { "Failed" }
    </span>
  } else if game.supporters != nobody and game.penciled.tally(game.supporters) is some(votes) {
    <Forecast votes={votes}/>
  }
}

view Forecast(votes: Int) {
  <p class="reckoning forecast" class.enough={votes >= game.charter.threshold}>
    <strong>"{votes} of {game.charter.threshold} "</strong>"by your weights"
  </p>
}

view Advice() {
  live ruling = game.rulings[game.supporters]
  live would_pass = @ruling == :must_pass

  if game.news is some(news) {
    <strong>"The motion has {if @would_pass { "passed" } else { "failed" }}. "</strong>
    "That lights {news.panes_lit.with_noun("pane", "panes")} of the window. "
    match news.discoveries {
      [] => "Who will back the next?"
      [only] => <em>{gossip.headline(only)}</em>
      else => <em>"There are {news.discoveries.size} new findings in your notebook."</em>
    }
  } else if game.supporters == nobody {
    <strong>"Who will back this motion? "</strong>
    "Pick some councilors. I announce only whether it passed, and you work out who holds which weight."
  } else if @ruling == :open {
    <strong>"This could go either way. "</strong>
    "It takes ten minutes to learn whether {surnames(game.supporters)} can carry it."
  } else {
    <strong>"Save your time: this would {if @would_pass { "pass" } else { "fail" }}. "</strong>
    {warning.reason(game.charter, game.minutes, game.supporters, @would_pass)}
  }
}

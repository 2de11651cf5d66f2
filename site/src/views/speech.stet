// What the clerk says.
import ../agenda { guineas }
import ../cast { surnames }
import ../game { News }
import ../gossip
import ../rules/bill { Fate }
import ../rules/coalition { nobody }
import ../warning

pub view Speech() {
  if game.report is some(report) {
    <Farewell fate={report.fate}/>
  } else if game.tonight.mistakes is some(mistakes) {
    <OnTheBill are_weights_correct={mistakes == 0}/>
  } else if game.news is some(news) {
    <Announcement news={news}/>
  } else if game.suggested is some(odds) {
    <strong>"I suggest {surnames(game.supporters)}. "</strong>
    "It passes in {odds.text()} arrangements, and no group splits them more evenly."
  } else if game.has_motions {
    <Advice/>
  } else {
    <strong>"{why_motions_ended()} "</strong>
    "Find weights that fit the minutes, and swear to them."
  }
}

fn why_motions_ended() -> Str {
  if game.open_count == 0 {
    "Every coalition is now settled."
  } else {
    "It’s midnight, so that’s all."
  }
}

view Announcement(news: News) {
  <strong>"The motion has {if news.passed { "passed" } else { "failed" }}. "</strong>
  "It would have passed in {news.odds.text()} arrangements. "
  "That lights {news.panes_lit.with_noun("pane", "panes")} of the window. "
  match news.discoveries {
    [] => if game.has_motions { "Who will back the next?" }
    [only] => <em>"{gossip.headline(only)} "</em>
    else => <em>"There are {news.discoveries.size} new findings in your notebook. "</em>
  }
  if not game.has_motions { {why_motions_ended()} }
}

view Advice() {
  live ruling = game.rulings[game.supporters]
  live would_pass = @ruling == :must_pass

  if game.supporters == nobody {
    <strong>"Who will back this motion? Pick some councilors. "</strong>
    "I say only “passed” or “failed”. You work out who holds which weight."
  } else if @ruling == :open {
    <strong>"This could go either way. "</strong>
    "It takes ten minutes to learn whether {surnames(game.supporters)} can carry it."
  } else {
    <strong>"Save your time: this would {if @would_pass { "pass" } else { "fail" }}. "</strong>
    {warning.reason(game.charter, game.minutes, game.supporters, @would_pass)}
  }
}

view OnTheBill(are_weights_correct: Bool) {
  if are_weights_correct {
    <strong>"Your weights are correct. Now for the real bill. "</strong>
  } else {
    <strong>"Your weights are wrong, but the bill may yet pass. "</strong>
  }
  if game.supporters == nobody {
    "This time they all have a price. Buy the cheapest coalition that can pass it."
  } else {
    match game.rulings[game.supporters] {
      :must_fail => "This group would fail. You need more votes, as cheaply as you can get them."
      :must_pass => "This group would pass. Is it the cheapest? You get one try."
      :open => "The minutes don’t settle this group, so do your own sums. You get one try."
    }
  }
}

view Farewell(fate: Fate) {
  <strong>"The bill has {if fate == :defeated { "failed" } else { "passed" }}. "</strong>
  match fate {
    :defeated => "They’re keeping the money."
    :overpaid(excess) => "You could have had it for {guineas(excess)} less."
    :bargain => "Nobody could have had it for less."
  }
  " We are adjourned."
}

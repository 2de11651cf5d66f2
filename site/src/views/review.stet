// The paper's review of the evening's motions.
import ../cast { surnames }
import ../game
import ../rules/odds { Odds }
import ../rules/review { Appraisal, appraisals }

pub view Review() {
  live motions = appraisals(game.charter, game.minutes)

  <section class="review" aria-labelledby="review-title">
    <h3 class="caption" id="review-title">"The motions in review"</h3>
    <p class="lead">
      "The odds count the arrangements that fitted before each vote. The nearer they are to half, "
      "the more a motion is sure to teach."
    </p>
    <ol>
      for at, motion in @motions key at { <Entry number={at + 1} motion={motion}/> }
    </ol>
  </section>
}

view Entry(number: Int, motion: Appraisal) {
  <li>
    <h4>
      "Motion {number} "
      <span class.passed={motion.minute.passed}>
        if motion.minute.passed { "passed" } else { "failed" }
      </span>
    </h4>
    <p>
      "Backed by {surnames(motion.minute.supporters)}, it would have passed in "
      <b>{motion.odds.text()}</b>"."
    </p>
    <Split odds={motion.odds}/>
    if motion.better is some(better) {
      <p class="opinion">
        "The clerk would have put {surnames(better.group)}, at " <b>{better.odds.text()}</b>"."
      </p>
      <Split odds={better.odds}/>
    } else {
      <p class="opinion even">"It was as even as any."</p>
    }
  </li>
}

// The odds again, as a bar with a notch at the half.
view Split(odds: Odds) {
  <div class="split-bar" aria-hidden="true">
    <span style.width="{100 * odds.passing / odds.total}%"></span>
  </div>
}

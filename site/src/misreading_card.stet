// One activity that the adults have misread, with the occasions that show it.
import locale
import ../../share/impressions { Verdict }
import ../../src/misreadings { Comparison, Misreading }
import ./opinion_views { OpinionBadge }
import ./picture { Picture }
import ./reason_views { ReasonBadge }

pub view MisreadingCard(family: Text, child: Text, misreading: Misreading) {
  <article class="card misreading">
    <header>
      <Picture activity={misreading.activity}/>
      <div>
        <h3>
          <a href="/family/{family}/activities/{misreading.activity.id}">
            {misreading.activity.name}
          </a>
        </h3>
        <p class="finding">{finding(child, misreading)}</p>
      </div>
    </header>
    <ol>
      for comparison in misreading.recent key "{comparison.day}" {
        <Occasion child={child} comparison={comparison}/>
      }
    </ol>
  </article>
}

fn finding(child: Str, misreading: Misreading) -> Text {
  (times, total) = (misreading.pattern.times, misreading.recent.size)
  direction = if misreading.pattern.slant == :rosy { "less" } else { "more" }
  how_often = if total == 1 { "the one time" } else { "{times} of the last {total} times" }
  "{child} liked this {direction} than we thought, {how_often} we could compare."
}

view Occasion(child: Text, comparison: Comparison) {
  <li class.misread={comparison.slant is not none}>
    <p class="when">
      <b>{locale.date(comparison.day, :month_and_day)}</b>
      if comparison.slant is not none { <span class="badge primary">"Misread"</span> }
    </p>
    <div>
      <p class="eyebrow">"Adults"</p>
      for verdict in Verdict.all {
        count = comparison.verdicts.count(it => it == verdict)
        if count > 0 {
          <p class="thought">
            {verdict.label} if count > 1 { " × {count}" }
          </p>
        }
      }
    </div>
    <div>
      <p class="eyebrow">{child}</p>
      <OpinionBadge opinion={comparison.opinion}/>
      <ReasonBadge reason={comparison.reason}/>
    </div>
  </li>
}

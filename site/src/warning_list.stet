// What a parent needs to know today: that the child said something hurt, or was scary.
import locale
import ../../src/warnings { Unseen }
import ./reason_views { ReasonPicture }

pub view WarningList(family: Text, child: Text, unseen: List<Unseen>) {
  if unseen.is_empty() { return }
  <ul class="warnings" aria-label="Warnings">
    for it in unseen {
      <li class="alert warning">
        <ReasonPicture reason={it.reason}/>
        <div>
          <p>
            "{child} said " <b>"“{it.reason.words}”"</b> " about "
            <a href="/family/{family}/activities/{it.activity.id}">{it.activity.name}</a> "."
          </p>
          <small>{locale.date_time(it.at)}</small>
        </div>
        <button on.click={await Server.warnings.mark_seen(family, it.id)}>"Mark as seen"</button>
      </li>
    }
  </ul>
}

// A family's first screen. Its lists come only from what the child has said.
import icons { Icon }
import locale
import ../../share/opinions { Opinion }
import ../../src/activities
import ../../src/families
import ../../src/favorites { Standing }
import ../../src/misreadings { Misreading }
import ../../src/old_favorites
import ../../src/people
import ../../src/warnings
import ./child_device { RenewalWarning }
import ./diary_forms { RecordButton }
import ./family_layout { FamilyLayout }
import ./old_favorite_list { OldFavoriteList }
import ./opinion_views { OpinionIcon, TallyBar }
import ./picture { Picture }
import ./reason_views { ReasonBadge }
import ./warning_list { WarningList }

view FavoritesScreen(family: Text) at "/family/{family}" in FamilyLayout {
  live about = await Server.families.about(family)
  live lists = await Server.favorites.lists(family)
  live candidates = await Server.old_favorites.candidates(family)
  live all = await Server.activities.list(family)
  live everyone = await Server.people.list(family)
  live misread = await Server.misreadings.by_activity(family)
  live unseen = await Server.warnings.mine(family)
  live child = @about.child_name

  <title>"{@child}'s favorites"</title>
  <WarningList family={family} child={@child} unseen={@unseen}/>
  <header>
    <hgroup>
      <h1>"In {@child}'s own opinion"</h1>
      <p>"These lists go by {@child}'s latest answers. Nothing an adult thinks can change them."</p>
    </hgroup>
    <RecordButton family={family} activities={@all}/>
  </header>
  if @about.may_manage {
    <FirstSteps
      family={family}
      child={@child}
      has_activities={not @all.is_empty()}
      has_device={@everyone.device is not none}
    />
  }
  <RenewalWarning family={family} child={@child} device={@everyone.device}/>
  <Callout family={family} child={@child} misread={@misread}/>
  <OldFavoriteList family={family} candidates={@candidates}/>
  <Group family={family} opinion={:again} title="Favorites" items={@lists.favorites}>
    "When {@child} presses Again, that activity will be here."
  </Group>
  <Group family={family} opinion={:no_more} title="No more" items={@lists.no_more}>
    "When {@child} presses No more, that activity will be here, whatever the adults thought."
  </Group>
  <Group family={family} opinion={:not_sure} title="Not sure" items={@lists.not_sure}>
    "When {@child} presses Not sure, that activity will be here. A skipped one won't."
  </Group>
  if not @lists.unanswered.is_empty() {
    <p class="muted">
      "No answer yet about {locale.list(@lists.unanswered.map(it => Text(it.activity.name)))}."
    </p>
  }
}

view Callout(family: Text, child: Text, misread: List<Misreading>) {
  live names = misread.filter(it => it.pattern.keeps_happening).map(it => Text(it.activity.name))

  if @names.is_empty() { return }
  <a class="callout" href="/family/{family}/misreadings">
    <Icon name={icons.glasses}/>
    <span>"We keep misreading how {child} feels about " <b>{locale.list(@names)}</b> "."</span>
    <Icon name={icons.arrow_right}/>
  </a>
}

view FirstSteps(family: Text, child: Text, has_activities: Bool, has_device: Bool) {
  if has_activities and has_device { return }
  <div class="card stack">
    <h2>"Before {child} can answer"</h2>
    <ul class="list">
      <Step href="/family/{family}/activities" is_done={has_activities}>
        "Add a few outings and meals"
      </Step>
      <Step href="/family/{family}/people" is_done={has_device}>
        "Set up {child}'s tablet or phone"
      </Step>
    </ul>
  </div>
}

view Step(is_done: Bool, children: view(), ...a) {
  <li>
    <div><a ...>children()</a></div>
    <span class="badge" class.success={is_done}>
      if is_done { "Done" } else { "To do" }
    </span>
  </li>
}

// Its children are shown if it has no items.
view Group(family: Text, opinion: Opinion, title: Str, items: List<Standing>, children: view()) {
  <div class="group {opinion.name}">
    <h2><OpinionIcon opinion={opinion}/>{title}</h2>
    if items.is_empty() {
      <p>children()</p>
    } else {
      <ul class="tiles">
        for item in items key item.activity.id {
          <Tile family={family} standing={item} opinion={opinion}/>
        }
      </ul>
    }
  </div>
}

view Tile(family: Text, standing: Standing, opinion: Opinion) {
  live tally = standing.tally

  <li class="tile">
    <Picture activity={standing.activity}/>
    <div>
      <a href="/family/{family}/activities/{standing.activity.id}">
        <b>{standing.activity.name}</b>
      </a>
      <ReasonBadge reason={standing.reason}/>
      if standing.latest_at is some(at) {
        <small class="muted">"Last answered {locale.moment_date(at)}"</small>
      }
      if @tally.total() > 0 {
        <TallyBar tally={@tally}/>
        <small class="muted count">
          "“{opinion.label}” on {@tally.count(opinion)} of {@tally.total().with_noun("occasion", "occasions")}"
        </small>
      }
    </div>
  </li>
}

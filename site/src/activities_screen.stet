// Everything that the child can be asked about.
import calls
import icons { Icon }
import widgets/dialog
import widgets/menus
import ../../share/pictures { Kind }
import ../../src/activities { Card, Details }
import ../../src/families
import ./activity_forms { EditActivityDialog, NewActivityDialog }
import ./family_layout { FamilyLayout }
import ./picture { Picture }

view ActivitiesScreen(family: Text) at "/family/{family}/activities" in FamilyLayout {
  live about = await Server.families.about(family)
  live all = await Server.activities.list(family)
  var is_adding = false

  <title>"Activities"</title>
  <header>
    <hgroup>
      <h1>"Activities"</h1>
      <p>"The things that {@about.child_name} can be asked about."</p>
    </hgroup>
    if @about.may_manage {
      <button class="primary" on.click={@is_adding = true}>
        <Icon name={icons.plus}/>"Add an activity"
      </button>
    }
  </header>
  if @all.is_empty() {
    <p class="empty">"There are no activities yet. Parents add them here."</p>
  }
  for kind in Kind.all if @all.any(activity => activity.kind == kind) {
    <section>
      <h2>{kind.plural}</h2>
      <ul class="tiles kind-{kind.name}">
        for activity in @all if activity.kind == kind {
          <li class="tile">
            <Picture activity={activity}/>
            <div>
              <a href="/family/{family}/activities/{activity.id}"><b>{activity.name}</b></a>
            </div>
            if @about.may_manage { <ActivityMenu family={family} activity={activity}/> }
          </li>
        }
      </ul>
    </section>
  }
  if @about.may_manage and @all.size < ideas.size { <Ideas family={family} existing={@all}/> }
  if @is_adding {
    <NewActivityDialog family={family} on.close={@is_adding = false}/>
  }
}

view ActivityMenu(family: Text, activity: Card) {
  live decision = calls.deciding_on(activity)
  var is_editing = false

  action remove() {
    skip if running

    if await dialog.confirm("Remove {activity.name}?", accept: "Remove it", is_destructive: true) {
      await Server.activities.remove(family, @decision.seen)
    }
  }

  <menus.Menu class="ghost icon" aria-label="Options for {activity.name}">
    view label() { <Icon name={icons.ellipsis}/> }
    <menus.MenuItem on.click={@is_editing = true}>"Edit"</menus.MenuItem>
    <menus.MenuItem on.click={remove()}>"Remove"</menus.MenuItem>
  </menus.Menu>
  if @is_editing {
    <EditActivityDialog family={family} activity={activity} on.close={@is_editing = false}/>
  }
}

const ideas: List<Details> = [
  Details { name: "Playground", kind: :outing, symbol: :playground },
  Details { name: "Swimming", kind: :outing, symbol: :swimming },
  Details { name: "Library", kind: :outing, symbol: :library },
  Details { name: "Pizza", kind: :meal, symbol: :pizza },
  Details { name: "Pancakes", kind: :meal, symbol: :pancakes },
  Details { name: "Bath", kind: :home, symbol: :bath },
]

view Ideas(family: Text, existing: List<Card>) {
  <section>
    <h2>"Some to start with"</h2>
    <div class="row">
      for idea in ideas.filter(it => not existing.any(activity => activity.name == it.name))
          key idea.name {
        <button
          aria-label="Add {idea.name}"
          on.click={_ = await Server.activities.add(family, idea)}
        >
          "{idea.symbol.emoji} {idea.name}"
        </button>
      }
    </div>
  </section>
}

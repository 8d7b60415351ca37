import ../../src/activities { Card }

// An activity's picture, which is as wide as --picture-size. Its name always goes beside it.
pub view Picture(activity: Card) {
  if activity.photo is some(id) {
    <img class="picture" src="/photos/{id}" alt="" draggable="false"/>
  } else {
    <span class="picture {activity.kind.name}" aria-hidden="true">{activity.symbol.emoji}</span>
  }
}

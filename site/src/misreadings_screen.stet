// Where the adults misread the child.
import ../../src/families
import ../../src/misreadings { Misreading }
import ./family_layout { FamilyLayout }
import ./misreading_card { MisreadingCard }
import ./misreading_tables { AdultTable, SignTable }

view MisreadingsScreen(family: Text) at "/family/{family}/misreadings" in FamilyLayout {
  live about = await Server.families.about(family)
  live found = await Server.misreadings.by_activity(family)
  live breakdown = await Server.misreadings.breakdown(family)
  live child = @about.child_name

  <title>"Misreadings"</title>
  <header>
    <hgroup>
      <h1>"Where we misread {@child}"</h1>
      <p>
        "Everyone gets it wrong sometimes. Only the occasions that {@child} answered are counted here, and never a skip."
      </p>
    </hgroup>
  </header>
  if @found.is_empty() {
    <p class="empty">
      "No activity stands out. One will be shown here when most of the adults see an occasion differently from {@child}."
    </p>
  }
  <Cards
    class="repeated"
    family={family}
    title="This keeps happening"
    child={@child}
    items={@found.filter(it => it.pattern.keeps_happening)}
  />
  <Cards
    class="occasional"
    family={family}
    title="Worth watching"
    child={@child}
    items={@found.filter(it => not it.pattern.keeps_happening)}
  />
  if not @breakdown.adults.is_empty() {
    <SignTable child={@child} signs={@breakdown.signs}/>
    <AdultTable child={@child} adults={@breakdown.adults}/>
  }
}

view Cards(family: Text, title: Str, child: Text, items: List<Misreading>, ...section) {
  if items.is_empty() { return }
  <section ...>
    <h2>{title}</h2>
    for item in items key item.activity.id {
      <MisreadingCard family={family} child={child} misreading={item}/>
    }
  </section>
}

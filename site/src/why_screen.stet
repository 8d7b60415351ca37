// The reasons that keep coming up.
import fields
import extra/data_table { column }
import ../../share/opinions { Tally }
import ../../src/families
import ../../src/own_reasons
import ../../src/why { ActivityCount, ReasonCount }
import ./family_layout { FamilyLayout }
import ./own_reasons_section { OwnReasonsSection }
import ./reason_views { ReasonPicture }

view WhyScreen(family: Text) at "/family/{family}/why" in FamilyLayout {
  live about = await Server.families.about(family)
  live counts = await Server.why.counts(family)
  live own = await Server.own_reasons.list(family)
  live child = @about.child_name

  <title>"Why"</title>
  <header>
    <hgroup>
      <h1>"Why"</h1>
      <p>
        "The reasons that {@child} gives most often. Each occasion counts once, by its last answer, and so does each day on which {@child} brought an activity up."
      </p>
    </hgroup>
  </header>
  if @counts.is_empty() {
    <p class="empty">"When {@child} says why, the reasons will be counted here."</p>
  }
  for count in @counts key count.reason.words { <ReasonSection family={family} count={count}/> }
  <OwnReasonsSection family={family} child={@child} all={@own} may_manage={@about.may_manage}/>
}

data ActivityRow { id: Text, name: Text, again: Size, not_sure: Size, no_more: Size }

ActivityRow is fields.Fields

fn ActivityRow.new(count: ActivityCount) -> ActivityRow {
  Tally { again, not_sure, no_more } = count.tally
  ActivityRow { id: count.activity.id, name: count.activity.name, again, not_sure, no_more }
}

view ReasonSection(family: Text, count: ReasonCount) {
  live columns = [
    column("name", "Activity", sortable: false),
    column("again", "Again", sortable: false, numeric: true),
    column("not_sure", "Not sure", sortable: false, numeric: true),
    column("no_more", "No more", sortable: false, numeric: true),
  ]
  live table =
    data_table.table(count.activities.map(it => ActivityRow(it)), row => row.id, @columns)

  <section class="counted">
    <h2>
      <ReasonPicture reason={count.reason}/>
      <span class="words">{count.reason.words}</span>
      <small class="muted">
        if count.times == 1 { "once" } else { "{count.times.with_commas()} times" }
      </small>
    </h2>
    <data_table.Table table={@table} label={count.reason.words} cards={false}>
      view cell(row, field) {
        match field {
          "name" => <a href="/family/{family}/activities/{row.id}">{row.name}</a>
          else => "{@table.cell_text(row, field)}"
        }
      }
    </data_table.Table>
    if @table.page_count > 1 { <data_table.Footer table={@table}/> }
  </section>
}

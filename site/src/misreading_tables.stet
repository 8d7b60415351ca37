// What each sign has turned out to mean, and which way each adult tends to be wrong.
import fields
import extra/data_table { column }
import ../../share/opinions { Tally }
import ../../src/misreadings { AdultScore, SignMeaning }
import ./opinion_views { TallyBar }

data SignRow { sign: Text, again: Size, not_sure: Size, no_more: Size }

SignRow is fields.Fields

fn SignRow.new(meaning: SignMeaning) -> SignRow {
  Tally { again, not_sure, no_more } = meaning.tally
  SignRow { sign: meaning.sign.label, again, not_sure, no_more }
}

pub view SignTable(child: Text, signs: List<SignMeaning>) {
  live columns = [
    column("sign", "When we saw"),
    column("bar", "{child} answered", sortable: false, has_data: false),
    column("again", "Again", numeric: true),
    column("not_sure", "Not sure", numeric: true),
    column("no_more", "No more", numeric: true),
  ]
  live table = data_table.table(signs.map(it => SignRow(it)), row => row.sign, @columns)

  <section class="by-sign">
    <h2>"What the signs have meant"</h2>
    <p class="muted">
      "Laughing isn't always joy, and being quiet isn't always boredom. This counts {child}'s answers on the occasions when someone noticed each sign."
    </p>
    <data_table.Table
      table={@table}
      label="Signs"
      empty="Tick what you see when you record an occasion."
    >
      view cell(row, field) {
        match field {
          "bar" => <TallyBar
            tally={Tally { again: row.again, not_sure: row.not_sure, no_more: row.no_more }}
          />
          else => "{@table.cell_text(row, field)}"
        }
      }
    </data_table.Table>
  </section>
}

pub view AdultTable(child: Text, adults: List<AdultScore>) {
  live columns = [
    column("name", "Adult"),
    column("matched", "Matched", numeric: true),
    column("too_rosy", "Too rosy", numeric: true),
    column("too_gloomy", "Too gloomy", numeric: true),
    column("agreed_afterward", "Agreed afterward", numeric: true),
  ]
  live table = data_table.table(adults, adult => adult.id, @columns)

  <section class="by-adult">
    <h2>"Which way each of us leans"</h2>
    <p class="muted">
      "Too rosy means that {child} rated an occasion lower than you did. Agreeing after {child} has answered doesn't count as a match."
    </p>
    <data_table.Table table={@table} label="Adults"/>
    if @table.page_count > 1 { <data_table.Footer table={@table}/> }
  </section>
}

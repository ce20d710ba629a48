// Who has voted for a request, for a product manager.
import locale
import extra/data_table
import ../../src/decisions
import ./vote_control { Embers }

pub view VotersTable(request_id: Text) {
  live voters = Server.decisions.voters(request_id)
  live columns = [
    data_table.column("name", "Name", cell_class: "wrap"),
    data_table.column("renewed_at", "Last renewed"),
    data_table.column("points", "Strength"),
  ]
  live table = data_table.table(@voters, voter => voter.id, @columns, default_sort: "-points")

  <section class="stack">
    <hgroup><h2>"Who voted"</h2><p>"Only product managers see this."</p></hgroup>
    <data_table.Table table={@table} label="Voters" cards={false}>
      view cell(voter, field) {
        match field {
          "points" => <Embers points={voter.points}/>
          "renewed_at" => {
            if voter.renewed_at is some(at) { "{locale.moment_date(at)}" } else { "Let go" }
          }
          else => "{voter.name}"
        }
      }
    </data_table.Table>
    <data_table.Footer table={@table}/>
  </section>
}

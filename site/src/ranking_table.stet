// An audit's sections, in the order that they need another look.
import fields
import extra/data_table
import ../../share/ranking { Standing }
import ../../src/audits { Overview }
import ./overlap { OverlapBar, OverlapKey, StandingBadges }

pub view Totals(audit: Overview) {
  totals = ranking.totals(audit.ranked)

  <dl class="stats">
    <div><dt>"Sections ranked"</dt><dd>"{audit.ranked.size} of {audit.section_count}"</dd></div>
    <div><dt>"Barriers found in them"</dt><dd>"{totals.found}"</dd></div>
    <div>
      <dt>"Estimated missed"</dt>
      <dd>{or_dash(totals.missed)}</dd>
      for caveat in totals.caveats() { <dd class="warning">{caveat}</dd> }
    </div>
  </dl>
}

fn or_dash(number: Int?) -> Text {
  if number is some(n) { "{n}" } else { "–" }
}

data Row {
  rank: Int,
  name: Text,
  standing: Standing,
  found: Int,
  total: Int?,
  missed: Int?,
  is_revisited: Bool,
}

Row is fields.Fields

fn rows_of(audit: Overview) -> List<Row> {
  List.filled_by(audit.ranked.size, i => {
    Standing { section_id, name, tally, .. } = audit.ranked[i]
    Row {
      rank: i + 1,
      name,
      standing: audit.ranked[i],
      found: tally.found(),
      total: tally.estimate()?.total,
      missed: tally.estimate()?.missed,
      is_revisited: audit.under_way.any(round => round.section_id == section_id),
    }
  })
}

pub view RankingTable(audit: Overview) {
  live columns = [
    data_table.column("rank", "Rank", width: 84),
    data_table.column("name", "Section"),
    data_table.column("overlap", "Overlap", sortable: false, width: 250, has_data: false),
    data_table.column("found", "Found", width: 100, numeric: true),
    data_table.column("total", "Est. total", width: 120, numeric: true),
    data_table.column("missed", "Est. missed", width: 135, numeric: true),
  ]

  live table = data_table.table(
    rows_of(audit),
    row => row.standing.section_id,
    @columns,
    default_sort: "rank",
    is_paged: false,
  )

  <section class="ranking">
    <header>
      <h2>"Where to look again"</h2>
      <OverlapKey standings={audit.ranked}/>
    </header>
    <data_table.Table table={@table} label="Sections, by how much they need another look">
      view cell(row, field) {
        match field {
          "rank" => "{row.rank}"
          "name" => <SectionCell row={row}/>
          "overlap" => <OverlapCell standing={row.standing}/>
          "found" => "{row.found}"
          "total" => "{or_dash(row.total)}"
          else => <strong>{or_dash(row.missed)}</strong>
        }
      }
    </data_table.Table>
  </section>
}

view SectionCell(row: Row) {
  <span class="section-cell">
    <a class="row-link" href={address_of(row.standing)}>{row.name}</a>
    <StandingBadges standing={row.standing}/>
    if row.is_revisited { <span class="badge primary">"Getting another look"</span> }
  </span>
}

// Leads to where the row is explained. A round's screen has only its own result, and no marks.
fn address_of(it: Standing) -> Href {
  is_plain = it.merged_round is none and it.round_to_merge is none and it.repeat_auditors.is_empty()
  if is_plain { "/rounds/{it.round_id}" } else { "/sections/{it.section_id}" }
}

view OverlapCell(standing: Standing) {
  tally = standing.tally

  <div class="overlap-cell">
    <OverlapBar tally={tally}/>
    <small class="muted">
      if standing.merged_round is some(number) {
        "{tally.first} in earlier rounds, {tally.second} in round {number} and "
      } else {
        "{tally.first} and {tally.second} found, "
      }
      "{tally.matches} in common"
    </small>
  </div>
}

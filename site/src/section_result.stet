// What a section's merged rounds add up to.
import ../../share/ranking { Standing }
import ../../src/barriers { Barrier }
import ../../src/standings { Look }
import ./finding { BarrierBody }
import ./overlap { Overlap, Sources, StandingBadges }

pub view SectionResult(standing: Standing, looks: List<Look>) {
  latest = looks.first_where(it => it.round.id == standing.round_id)?.round
    else panic("a section's result comes from one of its rounds")
  sources: Sources = if standing.merged_round is some(number) {
    :rounds(number)
  } else {
    :auditors(latest.first.name, latest.second.name)
  }

  <section class="result">
    <div class="row">
      <h2>"The section's result"</h2>
      <StandingBadges standing={standing}/>
    </div>
    if not standing.repeat_auditors.is_empty() {
      <p class="alert warning">
        <span>
          <strong>"Repeat auditor"</strong>
          ": {standing.repeat_auditors.join(" and ")} had seen earlier findings here before round {latest.number}, so the estimate can't be relied on."
        </span>
      </p>
    }
    <Overlap tally={standing.tally} sources={sources}/>
  </section>
}

pub view KnownBarriers(known: List<Barrier>) {
  <section class="known">
    <h2>"Known barriers ({known.size})"</h2>
    <ul class="findings">
      for barrier in known {
        <li class="card finding">
          <h3>{barrier.combined.title}</h3>
          <BarrierBody barrier={barrier}/>
        </li>
      }
    </ul>
  </section>
}

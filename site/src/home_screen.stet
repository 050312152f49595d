// The first screen, which has what's waiting for this person.
import icons
import ../../src/rounds
import ../../src/summaries { RoundSummary }
import ./layout { Empty, Shell }
import ./round_parts { Auditors, Outcome, is_open }

view HomeScreen() at "/" in Shell {
  live mine = await Server.rounds.mine()
  live to_pair = await Server.rounds.to_pair()
  live finished = @mine.filter(round => not is_open(round) and not @to_pair.has(round))

  <title>"Your work"</title>
  <h1>"Your work"</h1>
  if @to_pair.is_empty() and not @mine.any(round => is_open(round)) {
    <Empty icon={icons.notebook_pen} title="Nothing is waiting for you">
      <p>"When a lead assigns you to a section, its notebook will be here."</p>
    </Empty>
  }
  <RoundGroup title="To audit" rounds={@mine.filter(round => is_open(round))}/>
  <RoundGroup title="To pair" rounds={@to_pair}/>
  <RoundGroup title="Finished" rounds={@finished}/>
}

view RoundGroup(title: Str, rounds: List<RoundSummary>) {
  if not rounds.is_empty() {
    <section aria-label={title}>
      <h2>{title}</h2>
      <ul class="cards">
        for round in rounds { <RoundCard round={round}/> }
      </ul>
    </section>
  }
}

fn address_of(round: RoundSummary) -> Href {
  if round.stage is :auditing { "/rounds/{round.id}/notebook" } else { "/rounds/{round.id}" }
}

view RoundCard(round: RoundSummary) {
  <li class="card">
    <hgroup>
      <h3><a class="card-link" href={address_of(round)}>{round.section_name}</a></h3>
      <p>
        {round.audit_name}
        if round.number > 1 { " · Round {round.number}" }
      </p>
    </hgroup>
    <Auditors round={round}/>
    if round.tally is some(tally) { <Outcome tally={tally}/> }
  </li>
}

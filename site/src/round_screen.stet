// One round's findings, once both auditors have finished.
import icons
import ../../share/entry { Entry }
import ../../src/activity
import ../../src/comparison { Comparison }
import ../../src/merging
import ../../src/pairing
import ../../src/summaries { Auditor, RoundSummary }
import ./finding { FindingBody, FindingTitle }
import ./layout { Empty, Shell }
import ./overlap { Overlap }
import ./pairing_desk { DoneButton, MatchCard, PairingDesk }
import ./reopening { ReopenButton }
import ./round_parts { Auditors, LeadTrail, MergingLink, StageBadge }
import ./scope { ScopeHeading }

view RoundScreen(id: Text) at "/rounds/{id}" in Shell {
  live compared = await Server.comparison.of_round(id)
  live activity = await Server.activity.current(:round(id))
  live round = @compared.round

  <header>
    <ScopeHeading scope={@compared.section}><Trail compared={@compared}/></ScopeHeading>
    <StageBadge stage={@round.stage}/>
    if @compared.is_lead and @round.stage is :pairing { <DoneButton compared={@compared}/> }
    if @compared.is_lead and @round.stage is :done { <NextSteps round={@round}/> }
  </header>
  if @round.stage is :auditing {
    <Empty icon={icons.lock} title="The findings are sealed until both auditors have finished">
      <Auditors round={@round} activity={@activity.get(id)}/>
      if round_parts.is_open(@round) {
        <a class="button primary" href={round_parts.notebook_address(id)}>"Open my notebook"</a>
      }
    </Empty>
  } else if @round.stage is :pairing and @compared.is_lead {
    <PairingDesk compared={@compared}/>
  } else {
    if @round.tally is some(tally) {
      <Overlap tally={tally} sources={:auditors(@round.first.name, @round.second.name)}/>
    } else {
      <p class="alert">
        "A lead is pairing up the findings that describe the same problem. These lists may change, and the estimate comes after that."
      </p>
    }
    <div class="columns">
      <FoundAlone auditor={@round.first} entries={@compared.only_first}/>
      <FoundAlone auditor={@round.second} entries={@compared.only_second}/>
    </div>
    <section class="both">
      <h2>"Found by both ({@compared.matches.size})"</h2>
      if @compared.matches.is_empty() { <p class="muted">"Nothing."</p> }
      <ul class="findings">
        for pair in @compared.matches key pair.first.number { <MatchCard pair={pair}/> }
      </ul>
    </section>
  }
}

view NextSteps(round: RoundSummary) {
  live status = Server.merging.status(round.id)

  if @status is some(status) {
    <ReopenButton
      what="pairing"
      loss={status.loss}
      on.reopen={await Server.pairing.reopen(round.id, value)}
    />
    <MergingLink round={round} stage={status.stage}/>
  }
  <a
    class="button"
    class.primary={@status?.stage != :waiting}
    href="/sections/{round.section_id}?assign=true"
  >
    "Take another look"
  </a>
}

view Trail(compared: Comparison) {
  round = compared.round

  if compared.is_lead {
    <LeadTrail round={round}/>
  } else {
    {round.audit_name}
  }
  " · Round {round.number}"
}

view FoundAlone(auditor: Auditor, entries: List<Entry>) {
  <section class="stack alone {auditor.side.name}">
    <h2>"Only {auditor.name} ({entries.size})"</h2>
    if entries.is_empty() { <p class="muted">"Nothing."</p> }
    <ul class="findings">
      for entry in entries {
        <li class="card finding">
          <h3><FindingTitle entry={entry}/></h3>
          <FindingBody entry={entry}/>
        </li>
      }
    </ul>
  </section>
}

// The parts that show a round, on several screens.
import icons { Icon }
import widgets/relative_time { RelativeTime }
import ../../share/estimate { Tally }
import ../../share/stage { MergeStage, Stage }
import ../../src/activity { Activity, RoundActivity }
import ../../src/summaries { Auditor, RoundSummary }
import ./overlap { LopsidedBadge, OverlapBar }

// Whether the user has a notebook in this round that she hasn't finished.
pub fn is_open(round: RoundSummary) -> Bool {
  [round.first, round.second].any(auditor => auditor.is_you and auditor.finished_at is none)
}

pub fn notebook_address(round_id: Str) -> Href { "/rounds/{round_id}/notebook" }

pub view StageBadge(stage: Stage) {
  <span class="badge" class.primary={stage is :pairing} class.success={stage is :done}>
    {stage.label}
  </span>
}

// The way back from a round, for a lead.
pub view LeadTrail(round: RoundSummary) {
  <a href="/audits/{round.audit_id}">{round.audit_name}</a>
  " · "
  <a href="/sections/{round.section_id}">"All rounds of this section"</a>
}

pub view MergingLink(round: RoundSummary, stage: MergeStage) {
  if stage is :waiting {
    <a class="button primary" href="/rounds/{round.id}/merging">"Merge round {round.number}"</a>
  } else if stage is :merged {
    <a class="button" href="/rounds/{round.id}/merging">"See the merging"</a>
  }
}

// A round's result in one line.
pub view Outcome(tally: Tally) {
  <p class="outcome">
    if tally.is_lopsided() { <LopsidedBadge/> " " }
    "{tally.found()} found"
    match tally.estimate()?.missed {
      none => ", no match to estimate from"
      some(0) if tally.is_lopsided() => {
        ". " <strong>"Too lopsided to tell what was missed"</strong>
      }
      some(0) => ", no sign of more"
      some(missed) => { ", " <strong>"about {missed} missed"</strong> }
    }
  </p>
  <OverlapBar tally={tally}/>
}

// The two auditors, and when each finished or last worked.
pub view Auditors(round: RoundSummary, activity: read RoundActivity?) {
  <ul class="auditors">
    <AuditorLine auditor={round.first} activity={activity?.get(round.first.id)}/>
    <AuditorLine auditor={round.second} activity={activity?.get(round.second.id)}/>
  </ul>
}

// It's none for a moment after she's assigned, if the round's query has answered first.
fn describe(activity: Activity?) -> Text {
  match activity {
    none | some(:unknown) => "not finished"
    some(:not_started) => "not started"
    some(:days_ago(0)) => "worked in the last day"
    some(:days_ago(days)) => "last worked {days.with_noun("day", "days")} ago"
  }
}

view AuditorLine(auditor: Auditor, activity: Activity?) {
  <li class="{auditor.side.name}">
    <b class="tag">{auditor.side.letter}</b>
    <span>
      if auditor.is_you { " You " } else { " {auditor.name} " }
    </span>
    <small class="muted">
      if auditor.finished_at is some(moment) {
        <Icon name={icons.check} class="success"/>
        "finished "
        <RelativeTime at={moment} is_past={true}/>
      } else {
        {describe(activity)}
      }
    </small>
  </li>
}

// What a round's card is there for: someone's own work on it, a lead's oversight, or merging it.
pub type CardPurpose = work | oversee | merge

// A heading and a card for each round, or nothing if there are none.
pub view RoundGroup(
  title: Str,
  rounds: List<RoundSummary>,
  purpose: CardPurpose,
  activity: Map<Text, RoundActivity> = Map(),
) {
  if not rounds.is_empty() {
    <section aria-label={title}>
      <h2>{title}</h2>
      <ul class="cards">
        for round in rounds {
          <RoundCard round={round} purpose={purpose} activity={activity.get(round.id)}/>
        }
      </ul>
    </section>
  }
}

// One that's to be merged has no estimate, which could sway the lead who merges it.
view RoundCard(round: RoundSummary, purpose: CardPurpose, activity: read RoundActivity?) {
  <li class="card">
    <hgroup>
      <h3><a class="card-link" href={address_of(round, purpose)}>{round.section_name}</a></h3>
      <p>
        {round.audit_name}
        if round.number > 1 { " · Round {round.number}" }
      </p>
    </hgroup>
    <Auditors round={round} activity={activity}/>
    if purpose is not :merge and round.tally is some(tally) { <Outcome tally={tally}/> }
    if round.stage is :pairing { <p><StageBadge stage={round.stage}/></p> }
  </li>
}

// Leads to whatever there is to do. A lead who oversees a round goes to its section, where she can
// replace an auditor or call it off, even if she has a notebook in it.
fn address_of(round: RoundSummary, purpose: CardPurpose) -> Href {
  match (purpose, round.stage) {
    (:merge, _) => "/rounds/{round.id}/merging"
    (:work, :auditing) => notebook_address(round.id)
    (:oversee, :auditing) => "/sections/{round.section_id}"
    (_, :pairing | :done) => "/rounds/{round.id}"
  }
}

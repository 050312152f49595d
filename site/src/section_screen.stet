// One section, as a lead sees it.
import calls
import icons
import router
import widgets/dialog
import ../../share/stage { MergeStage }
import ../../src/activity { RoundActivity }
import ../../src/sections
import ../../src/summaries { Auditor, RoundSummary }
import ./assign_dialog { AssignDialog, ReplaceDialog }
import ./layout { Empty, Shell }
import ./round_parts { Auditors, MergingLink, Outcome, StageBadge }
import ./scope { Instructions, ScopeEditor, ScopeHeading }
import ./section_result { KnownBarriers, SectionResult }
import ../../src/rounds

// A link can say `assign`, to open the dialog at once.
view SectionScreen(id: Text, edit assign: Bool = false) at "/sections/{id}" in Shell {
  live section = await Server.sections.one(id)
  live activity = await Server.activity.current(:section(id))
  var is_editing = false
  live is_free = @section.looks.all(it => it.round.stage is :done)
  live decision = calls.deciding_on(@section.scope)

  fn delete() {
    (question, audit_id) = ("Delete this section?", copy @section.audit_id)
    if await dialog.confirm(question, accept: "Delete the section", is_destructive: true) {
      await Server.sections.delete(id, @decision.seen)
      router.replace("/audits/{audit_id}")
    }
  }

  <header>
    <ScopeHeading scope={@section.scope}>
      <a href="/audits/{@section.audit_id}">{@section.audit_name}</a>
    </ScopeHeading>
    if @section.looks.is_empty() {
      <button class="ghost" on.click={await delete()}>"Delete"</button>
    }
    <button class="ghost" on.click={@is_editing = true}>"Edit"</button>
    if @is_free {
      <button class="primary" on.click={@assign = true}>
        if @section.looks.is_empty() { "Assign auditors" } else { "Take another look" }
      </button>
    }
  </header>
  if not @is_free { <UnderWayNotice assign={edit @assign}/> }
  <Instructions scope={@section.scope}/>
  if @section.looks.is_empty() {
    <Empty icon={icons.users} title="Nobody has audited this yet">
      <p>"Assign two auditors, and each gets a notebook of her own."</p>
    </Empty>
  }
  if @section.standing is some(standing) {
    <SectionResult standing={standing} looks={@section.looks}/>
  }
  for look in @section.looks key look.round.id {
    <RoundEntry round={look.round} merging={look.stage} activity={@activity.get(look.round.id)}/>
  }
  if not @section.known.is_empty() { <KnownBarriers known={@section.known}/> }

  if @assign and @is_free {
    <AssignDialog section_id={id} section_name={@section.scope.name} on.close={@assign = false}/>
  }
  if @is_editing {
    <ScopeEditor subject={:section} id={id} scope={@section.scope} on.close={@is_editing = false}/>
  }
}

// While a round is under way, this answers `assign` in the dialog's place, and clears it so that
// the dialog doesn't open when the round ends.
view UnderWayNotice(edit assign: Bool) {
  var was_asked = false

  task answer {
    run while @assign

    (@was_asked, @assign) = (true, false)
  }

  if @was_asked {
    <p class="alert" role="alert">
      "A round is under way. Another can start once it's paired or called off."
    </p>
  }
}

view RoundEntry(round: RoundSummary, merging: MergeStage, activity: read RoundActivity?) {
  <article class="card stack round">
    <div class="row">
      <h2>"Round {round.number}"</h2>
      <StageBadge stage={round.stage}/>
      match round.stage {
        :auditing => <RoundChanges round={round}/>
        :pairing => <a class="button primary end" href="/rounds/{round.id}">"Pair the findings"</a>
        :done => {
          <div class="row end">
            <a class="button" href="/rounds/{round.id}">"See the results"</a>
            <MergingLink round={round} stage={merging}/>
          </div>
        }
      }
    </div>
    <Auditors round={round} activity={activity}/>
    if round.tally is some(tally) { <Outcome tally={tally}/> }
  </article>
}

view RoundChanges(round: RoundSummary) {
  live decision = calls.deciding_on(round)
  var leaver: Auditor? = none

  fn call_off() {
    // The words are the same whether or not anyone was replaced, or had recorded anything.
    detail = "Whatever {round.first.name} and {round.second.name} have recorded in it is deleted. "
      + "Any replaced auditor's notebook is deleted too."
    if await dialog.confirm(
      "Call off this round?",
      detail: detail,
      accept: "Call it off",
      is_destructive: true,
    ) {
      await Server.rounds.call_off(@decision.seen)
    }
  }

  <div class="row end">
    for auditor in [round.first, round.second] if auditor.finished_at is none key auditor.id {
      <button class="small" on.click={@leaver = auditor}>"Replace {auditor.name}"</button>
    }
    <button class="small" on.click={await call_off()}>"Call off"</button>
  </div>
  if @leaver is some(leaver) {
    <ReplaceDialog round={round} leaver={leaver} on.close={@leaver = none}/>
  }
}

// Where a lead chooses a section's auditors.
import locale
import widgets/dialog
import ../../src/rounds { Candidate }
import ../../src/summaries { Auditor, RoundSummary }

pub view AssignDialog(section_id: Text, section_name: Str, on.close) {
  live candidates = Server.rounds.candidates(section_id)

  <dialog.Dialog aria-label="Assign two auditors" on.close={on.close()}>
    <h2>"Who will audit {section_name}?"</h2>
    // allow(unchecked-edit): This adds a round, and both of its fields start blank.
    <form
      on.submit={
        _ = await Server.rounds.assign(section_id, form)
        on.close()
      }
    >
      <p class="muted">"Neither sees the other's findings until both have finished."</p>
      <AuditorSelect label="Auditor A" name="first_id" candidates={@candidates else []}/>
      <AuditorSelect label="Auditor B" name="second_id" candidates={@candidates else []}/>
      <footer>
        <button type="button" on.click={on.close()}>"Cancel"</button>
        <button class="primary">"Assign them"</button>
      </footer>
    </form>
  </dialog.Dialog>
}

pub view ReplaceDialog(round: RoundSummary, leaver: Auditor, on.close) {
  live candidates = Server.rounds.candidates(round.section_id)
  live others =
    (@candidates else []).filter(it => it.id != round.first.id and it.id != round.second.id)

  <dialog.Dialog aria-label="Replace {leaver.name}" on.close={on.close()}>
    <h2>"Replace {leaver.name}"</h2>
    // allow(unchecked-edit): The field starts blank, and the call names who is being replaced.
    <form
      on.submit={
        await Server.rounds.replace_auditor(round.id, leaver.id, form)
        on.close()
      }
    >
      // The words are the same whoever is chosen, so they can't hint at what she has recorded.
      <p class="muted">
        "Someone new starts with an empty notebook, and someone who is put back gets her notebook back. "
        "What {leaver.name} has recorded is set aside, unseen."
      </p>
      <AuditorSelect label="New auditor" name="newcomer_id" candidates={@others}/>
      <footer>
        <button type="button" on.click={on.close()}>"Cancel"</button>
        <button class="primary">"Replace"</button>
      </footer>
    </form>
  </dialog.Dialog>
}

view AuditorSelect(label: Str, name: HtmlName, candidates: List<Candidate>) {
  var chosen_id = ""

  <div class="stack">
    <label>
      {label}
      <select name={name} required on.change={@chosen_id = value}>
        <option value="">"Choose someone"</option>
        for person in by_name(candidates) {
          <option value={person.id}>"{person.name} ({person.email})"</option>
        }
      </select>
    </label>
    for person in candidates if person.id == @chosen_id and person.knows_section {
      <p class="alert warning" role="status">
        "{person.name} can read this section's earlier findings, which may make the estimate too low."
      </p>
    }
  </div>
}

fn by_name(take candidates: List<Candidate>) -> List<Candidate> {
  locale.sort_by(edit candidates, person => person.name)
  candidates
}

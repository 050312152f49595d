// Where a lead pairs up findings. It's all radio buttons and buttons, so nothing needs a pointer.
import calls
import icons { Icon }
import widgets/dialog
import widgets/toasts
import ../../share/likeness
import ../../src/comparison { Comparison }
import ../../src/found_by { Match }
import ../../src/notebook { Entry }
import ../../src/pairing { Pair }
import ../../src/summaries { Auditor }
import ./finding { FindingBody, FindingTitle, MatchCard, name_of }

fn numbers_of(found: Match) -> Pair {
  Pair { first: found.first.number, second: found.second.number }
}

fn names_of(found: Match) -> Text { "{name_of(found.first)} and {name_of(found.second)}" }

fn pair(round_id: Text, found: Match) {
  await Server.pairing.pair(round_id, numbers_of(found))
  toasts.show("Paired {names_of(found)}", kind: :success, duration: 2s)
}

// The estimate is kept from the lead until she's done, so that it can't sway her pairing.
pub view DoneButton(compared: Comparison) {
  live decision = calls.deciding_on(compared.matches.map(found => numbers_of(found)))

  fn mark_done() {
    question: Text = "Done, with {compared.matches.size.with_noun("pair", "pairs")}?"
    detail = "Everything else counts as found by one auditor alone. You can reopen this later."
    if await dialog.confirm(
      question,
      detail: detail,
      accept: "Show the result",
      decline: "Not yet",
    ) {
      await Server.pairing.mark_done(compared.round.id, @decision.seen)
    }
  }

  <button class="primary" on.click={await mark_done()}>"Done pairing"</button>
}

pub view PairingDesk(compared: Comparison) {
  live round_id = compared.round.id

  <Suggestions compared={compared}/>
  <Unpaired compared={compared}/>
  <section class="pairs" tabindex="-1">
    <h2>"Pairs ({compared.matches.size})"</h2>
    if compared.matches.is_empty() { <p class="muted">"None yet."</p> }
    <ul class="findings">
      for found in compared.matches key found.first.number {
        <MatchCard found={found}>
          <footer>
            <button
              class="ghost small"
              aria-label="Unpair {names_of(found)}"
              on.click={await Server.pairing.unpair(@round_id, numbers_of(found))}
            >
              <Icon name={icons.unlink}/>
              "Unpair"
            </button>
          </footer>
        </MatchCard>
      }
    </ul>
  </section>
}

fn suggested(compared: Comparison, dismissed: [Pair]) -> List<Match> {
  (firsts, seconds) = (compared.only_first, compared.only_second)
  guesses = likeness.guesses(
    firsts.map(entry => entry.barrier),
    seconds.map(entry => entry.barrier),
    it => dismissed.has(Pair { first: firsts[it.first].number, second: seconds[it.second].number }),
  )

  guesses.map(it => Match { first: firsts[it.first], second: seconds[it.second] })
}

// More than this would push the lists themselves out of sight.
const suggestions_shown = 3

view Suggestions(compared: Comparison) {
  var dismissed = List<Pair>()
  live suggestions = suggested(compared, @dismissed)
  live likeliest = @suggestions[..min(suggestions_shown, @suggestions.size)]

  <section class="suggestions" tabindex="-1">
    <hgroup>
      <h2>"These look alike ({@suggestions.size})"</h2>
      <p>"This is only a guess from their wording, so look through the lists below too."</p>
    </hgroup>
    <ul class="findings">
      for found in @likeliest key names_of(found) {
        <MatchCard found={found}>
          <footer>
            <button
              class="small"
              aria-label="Same problem: {names_of(found)}"
              on.click={await pair(compared.round.id, found)}
            >
              <Icon name={icons.link}/>
              "Same problem"
            </button>
            <button
              class="ghost small"
              aria-label="Not the same: {names_of(found)}"
              on.click={@dismissed.push(numbers_of(found))}
            >
              "Not the same"
            </button>
          </footer>
        </MatchCard>
      }
    </ul>
    if @suggestions.size > @likeliest.size {
      <p class="muted">"{@suggestions.size - @likeliest.size} more will follow these."</p>
    }
  </section>
}

view Unpaired(compared: Comparison) {
  var first_number: Int? = none
  var second_number: Int? = none

  // Another lead may pair a chosen finding, which then stops being chosen.
  live first = compared.only_first.first_where(entry => entry.number == @first_number)
  live second = compared.only_second.first_where(entry => entry.number == @second_number)
  live is_ready = @first is not none and @second is not none

  fn pair_chosen() {
    found = Match { first: @first else return, second: @second else return }
    await pair(compared.round.id, found)
    (@first_number, @second_number) = (none, none)
    Window.focus("unpaired")
  }

  <section id="unpaired" tabindex="-1">
    <h2>"Not paired"</h2>
    <div class="sides">
      <Choices
        auditor={compared.round.first}
        entries={compared.only_first}
        chosen={edit @first_number}
      />
      <Choices
        auditor={compared.round.second}
        entries={compared.only_second}
        chosen={edit @second_number}
      />
    </div>
    <div class="card pair-bar">
      <Chosen entry={@first} auditor={compared.round.first}/>
      <button class.primary={@is_ready} disabled={not @is_ready} on.click={await pair_chosen()}>
        <Icon name={icons.link}/>
        "Pair these two"
      </button>
      <Chosen entry={@second} auditor={compared.round.second}/>
    </div>
  </section>
}

view Choices(auditor: Auditor, entries: List<Entry>, edit chosen: Int?) {
  <fieldset class="findings choices {auditor.side.name}">
    <legend>"{auditor.name} ({entries.size})"</legend>
    if entries.is_empty() { <p class="muted">"Nothing is left to pair."</p> }
    for entry in entries {
      <div class="card finding">
        <label>
          <input
            type="radio"
            name="choice-{auditor.side.name}"
            checked={@chosen == entry.number}
            on.change={@chosen = entry.number}
          />
          <FindingTitle entry={entry}/>
        </label>
        <FindingBody entry={entry}/>
      </div>
    }
  </fieldset>
}

view Chosen(entry: Entry?, auditor: Auditor) {
  <p>
    if entry is some(chosen) {
      <FindingTitle entry={chosen}/>
    } else {
      <span class="muted">"Choose one of {auditor.name}'s"</span>
    }
  </p>
}

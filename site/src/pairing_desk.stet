// Where a lead pairs up findings.
import calls
import widgets/dialog
import ../../share/entry { Entry }
import ../../src/comparison { Comparison }
import ../../src/pairing { Pair }
import ../../src/pairing_lists { Match }
import ../../src/summaries { Auditor }
import ./desk { Column, Couple, CoupleCard, Desk, Item }
import ./finding { FindingBody }

fn item_of(entry: Entry) -> Item<Entry> {
  Entry { side, barrier: said, .. } = entry
  Item { name: entry.name(), side, title: said.title, wordings: [said], subject: entry }
}

fn couple_of(pair: Match) -> Couple<Entry> {
  Couple { first: item_of(pair.first), second: item_of(pair.second) }
}

fn numbers_of(first: Entry, second: Entry) -> Pair {
  Pair { first: first.number, second: second.number }
}

fn column_of(auditor: Auditor, entries: [Entry]) -> Column<Entry> {
  Column {
    side: auditor.side,
    heading: auditor.name,
    prompt: "Choose one of {auditor.name}'s",
    items: entries.map(entry => item_of(entry)),
  }
}

// The estimate is kept from the lead until she's done, so that it can't sway her pairing.
pub view DoneButton(compared: Comparison) {
  live decision = calls.deciding_on(compared.matches.map(it => numbers_of(it.first, it.second)))

  fn mark_done() {
    question: Text = "Done, with {compared.matches.size.with_noun("pair", "pairs")}?"
    detail = "Everything else counts as found by one auditor alone. You can reopen this later."
    if await dialog.confirm(
      question,
      detail: detail,
      accept: "Show the result",
      decline: "Not yet",
    ) {
      await Server.pairing.mark_done(compared.round.id, @decision.seen)
    }
  }

  <button class="primary" on.click={await mark_done()}>"Done pairing"</button>
}

pub view PairingDesk(compared: Comparison) {
  live round = compared.round

  <Desk
    job={:pairing}
    firsts={column_of(@round.first, compared.only_first)}
    seconds={column_of(@round.second, compared.only_second)}
    joined={compared.matches.map(pair => couple_of(pair))}
    on.join={
      await Server.pairing.pair(@round.id, numbers_of(value.first.subject, value.second.subject))
    }
    on.undo={
      await Server.pairing.unpair(@round.id, numbers_of(value.first.subject, value.second.subject))
    }
  >
    view body(entry) { <FindingBody entry={entry}/> }
  </Desk>
}

pub view MatchCard(pair: Match) {
  <CoupleCard couple={couple_of(pair)}>
    view body(entry) { <FindingBody entry={entry}/> }
  </CoupleCard>
}

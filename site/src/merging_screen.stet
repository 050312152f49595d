// Where a lead merges a round into its section's known barriers. It shows no estimate, so that one
// can't sway her links.
import calls
import icons
import router
import widgets/dialog
import ../../share/stage { Side }
import ../../src/barriers { Barrier }
import ../../src/merging { Link, Linked, Merging, MergingLists }
import ../../src/summaries { RoundSummary }
import ./desk { Column, Couple, CoupleCard, Desk, Item }
import ./finding { BarrierBody }
import ./layout { Empty, Shell }
import ./reopening { ReopenButton }
import ./round_parts { LeadTrail }
import ./scope { ScopeHeading }

view MergingScreen(id: Text) at "/rounds/{id}/merging" in Shell {
  live shown = await Server.merging.of_round(id)
  live status = await Server.merging.status(id)
  live round = @shown.round

  <header>
    <ScopeHeading scope={@shown.section}>
      <LeadTrail round={@round}/>
      " · Merging round {@round.number}"
    </ScopeHeading>
    if @shown.stage is :waiting and @shown.in_the_way is none { <DoneButton shown={@shown}/> }
    if @shown.stage is :merged {
      <ReopenButton
        what="merging"
        loss={@status.loss}
        on.reopen={await Server.merging.reopen(id, value)}
      />
    }
  </header>
  match (@shown.stage, @shown.in_the_way) {
    (:unpaired, _) => {
      <Empty icon={icons.lock} title="A round is merged once its pairing is done">
        <a class="button" href="/rounds/{id}">"Go to round {@round.number}"</a>
      </Empty>
    }
    (:unneeded, _) => {
      <Empty icon={icons.check} title="This round needs no merging">
        <p>"Nothing was known before it."</p>
      </Empty>
    }
    (_, some(earlier)) => <InTheWay earlier={earlier}/>
    (:waiting, none) => <MergingDesk number={@round.number} barriers={@shown.barriers}/>
    (:merged, none) => <Merged barriers={@shown.barriers}/>
  }
}

view InTheWay(earlier: RoundSummary) {
  <Empty icon={icons.lock} title="Rounds are merged in order">
    if earlier.stage is :done {
      <a class="button primary" href="/rounds/{earlier.id}/merging">
        "Merge round {earlier.number} first"
      </a>
    } else {
      <a class="button primary" href="/rounds/{earlier.id}">"Pair round {earlier.number} first"</a>
    }
  </Empty>
}

view DoneButton(shown: Merging) {
  live decision = calls.deciding_on(shown.version)

  fn mark_done() {
    section_id = copy shown.round.section_id
    question: Text = "Done, with {shown.barriers.linked.size.with_noun("link", "links")}?"
    new_ones = shown.barriers.only_new.size.with_noun("barrier", "barriers")
    if await dialog.confirm(
      question,
      detail: "{new_ones} will become known as new. You can reopen this later.",
      accept: "Show the result",
      decline: "Not yet",
    ) {
      await Server.merging.mark_done(shown.round.id, @decision.seen)
      router.push("/sections/{section_id}")
    }
  }

  <button class="primary" on.click={await mark_done()}>"Done merging"</button>
}

// A barrier goes by its first finding. The known ones are on the first side.
fn item_of(side: Side, barrier: Barrier) -> Item<Barrier> {
  first = barrier.findings[0]
  Item {
    name: first.entry.side.finding_name_in(first.round, first.entry.number),
    side,
    title: barrier.combined.title,
    wordings: barrier.findings.map(it => it.entry.barrier),
    subject: barrier,
  }
}

fn couple_of(linked: Linked) -> Couple<Barrier> {
  Couple { first: item_of(:first, linked.known), second: item_of(:second, linked.barrier) }
}

fn link_of(couple: Couple<Barrier>) -> Link {
  Link { known: couple.first.subject.id, barrier: couple.second.subject.findings[0].id }
}

view MergingDesk(number: Int, barriers: MergingLists) {
  live known = Column {
    side: :first,
    heading: "Known from earlier rounds",
    prompt: "Choose a known barrier",
    items: barriers.only_known.map(it => item_of(:first, it)),
  }

  live found = Column {
    side: :second,
    heading: "Found in round {number}",
    prompt: "Choose one of round {number}'s",
    items: barriers.only_new.map(it => item_of(:second, it)),
  }

  <p class="prose">
    "Link each barrier that was found before to its known barrier. The rest become known as new."
  </p>
  <Desk
    job={:merging}
    firsts={@known}
    seconds={@found}
    joined={barriers.linked.map(it => couple_of(it))}
    on.join={await Server.merging.link(link_of(value))}
    on.undo={await Server.merging.unlink(link_of(value))}
  >
    view body(barrier) { <BarrierBody barrier={barrier}/> }
  </Desk>
}

view Merged(barriers: MergingLists) {
  <p>
    "This round is merged, and added {barriers.only_new.size.with_noun("new barrier", "new barriers")}."
  </p>
  <section class="pairs">
    <h2>"Links ({barriers.linked.size})"</h2>
    <ul class="findings">
      for linked in barriers.linked key linked.known.id {
        <CoupleCard couple={couple_of(linked)}>
          view body(barrier) { <BarrierBody barrier={barrier}/> }
        </CoupleCard>
      }
    </ul>
  </section>
}

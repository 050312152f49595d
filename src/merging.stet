// A lead merges a round into its section's known barriers, by linking those that were found before.
import calls { Seen }
import codec
import sha256
import server/backend { Now, Staff }
import ../share/stage { MergeStage }
import ./access { OpenedRound }
import ./barriers { Barrier }
import ./standings { Look }
import ./state { FindingKey, Round, Scope, State }
import ./summaries { RoundSummary }

// A known barrier and one of a round's, each by the key of its first finding.
pub data Link { known: FindingKey, barrier: FindingKey }

pub data Linked { known: Barrier, barrier: Barrier }

// Each barrier that was known before a round, or is one of its own, is in one of these lists.
pub data MergingLists {
  linked: List<Linked> = [],
  only_known: List<Barrier> = [],
  only_new: List<Barrier> = [],
}

// `in_the_way` is the first earlier round that isn't merged. The lists are empty while there's one,
// or the round's pairing isn't done. `version` changes whenever they do.
pub data Merging {
  round: RoundSummary,
  section: Scope,
  stage: MergeStage,
  in_the_way: RoundSummary?,
  barriers: MergingLists,
  version: Text,
}

export query of_round(lead: Staff, db: State, round_id: Text) -> Merging {
  opened = access.round_for_lead(db, lead, round_id)
  stage = db.merge_stage(round_id)
  in_the_way = first_in_the_way(standings.looks_at(db, lead, opened.round.section_id), opened.round)
  is_ready = stage is not :unpaired and in_the_way is none
  shown = if is_ready { MergingLists(db, lead, opened) } else { MergingLists {} }
  Merging {
    round: RoundSummary(db, opened),
    section: opened.place(db).1.scope,
    stage,
    in_the_way,
    version: shown.version(),
    barriers: shown,
  }
}

fn first_in_the_way(looks: [Look], round: Round) -> RoundSummary? {
  earlier = looks.filter(it => it.round.number < round.number and not it.stage.is_merged())
  earlier.min_by(it => it.round.number)?.round
}

pub fn MergingLists.new(db: State, lead: Staff, opened: OpenedRound) -> MergingLists {
  split_by_links(barriers.known_before(db, lead, opened.round), barriers.of_round(db, lead, opened))
}

// A linked barrier has its known barrier's id.
fn split_by_links(known: [Barrier], own: [Barrier]) -> MergingLists {
  (positions, own_ids) = (positions_of(known), Set.of(own.map(it => it.id)))
  MergingLists {
    linked: own.filter_map(it => Linked { known: known[try positions.get(it.id)], barrier: it }),
    only_known: known.filter(it => not own_ids.has(it.id)),
    only_new: own.filter(it => not positions.has(it.id)),
  }
}

fn positions_of(listed: [Barrier]) -> Map<FindingKey, Int> {
  var positions = Map<FindingKey, Int>()
  for at, barrier in listed { positions[barrier.id] = at }
  positions
}

fn MergingLists.version(self) -> Text {
  links = @linked.map(it => "{it.known.names} = {it.barrier.names}")
  version_of(links + (@only_known + @only_new).map(it => it.names))
}

// The page sends this back to say what it showed, since the links themselves might not fit in a
// call.
fn version_of(lines: [Text]) -> Text { codec.hex(sha256.sha256(lines.join("\n"))) }

export mutation link(lead: Staff, edit db: State, chosen: Link) {
  Link { known, barrier } = chosen
  _ = round_to_merge(db, lead, barrier.0)
  if not db.can_link(barrier, known) {
    fail calls.not_found("There's no such barrier in this section.")
  }

  if db.links.get(barrier) is some(taken) {
    if taken == known { return }  // Another lead has had the same thought.
    fail calls.invalid("That barrier is already linked to another known one.")
  }

  if db.links_to(barrier.0, known) > 0 {
    fail calls.invalid("That known barrier is already linked to another of this round's.")
  }

  db.links.insert(barrier, known)
}

// This names both barriers, so a page that's behind can't undo a newer link that has one of them.
export mutation unlink(lead: Staff, edit db: State, chosen: Link) {
  _ = round_to_merge(db, lead, chosen.barrier.0)
  if db.links.get(chosen.barrier) == chosen.known { db.links.remove(chosen.barrier) }
}

// The section's result rests on the links, so they have to be the ones that the lead was shown.
export mutation mark_done(lead: Staff, edit db: State, now: Now, round_id: Text, seen: Seen<Text>) {
  opened = round_to_merge(db, lead, round_id)
  seen.check_unchanged(MergingLists(db, lead, opened).version())
  db.merges.put(round_id, now)
}

fn round_to_merge(db: State, lead: Staff, round_id: Str) -> OpenedRound {
  opened = access.round_for_lead(db, lead, round_id)
  if db.can_merge(round_id) { return opened }
  fail calls.invalid(match db.merge_stage(round_id) {
    :unpaired => "A round can't be merged until its pairing is done."
    :unneeded => "Nothing was known before this round, so it needs no merging."
    :waiting => "Rounds are merged in order, and an earlier one has to be finished first."
    :merged => "This merging is already marked as done. Reopen it to make a change."
  })
}

// ## Reopening

// What later rounds would lose if one were reopened. `rounds` has the numbers of those that are
// merged or have links.
pub data Loss { rounds: List<Int>, links: Int, version: Text }

pub data Status { stage: MergeStage, loss: Loss }

export query status(lead: Staff, db: State, round_id: Text) -> Status {
  round = access.round_for_lead(db, lead, round_id).round
  Status { stage: db.merge_stage(round_id), loss: Loss(db, lead, round) }
}

fn Loss.new(db: State, lead: Staff, round: Round) -> Loss {
  looks = standings.looks_at(db, lead, round.section_id)
  losers =
    looks.filter(it => it.round.number > round.number and (it.stage.is_merged() or it.links > 0))
  loss_of(db, losers.map(it => it.round).sorted_by(it => it.number))
}

fn loss_of(db: State, losers: [RoundSummary]) -> Loss {
  links = losers.flat_map(it => db.links.all().under(it.id).to_list())
  lines = links.map(((barrier, known)) => "{text_of(known)} = {text_of(barrier)}")
  Loss {
    rounds: losers.map(it => it.number),
    links: links.size,
    version: version_of(losers.map(it => it.id) + lines),
  }
}

fn text_of(key: FindingKey) -> Text { "{key.0} {key.1} {key.2}" }

export mutation reopen(lead: Staff, edit db: State, round_id: Text, seen: Seen<Text>) {
  round = access.round_for_lead(db, lead, round_id).round
  if db.merges.has(round_id) {
    check_loss_seen(db, lead, round, seen)
    db.unmerge(round_id, round)
  }
}

pub fn check_loss_seen(db: State, lead: Staff, round: Round, seen: Seen<Text>) {
  seen.check_unchanged(Loss(db, lead, round).version)
}

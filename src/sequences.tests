// Five people take long drawn sequences of actions, on the server and on model.tests. Each action
// has to get the model's verdict, and what people are then shown has to be what the model has.
import calls { Edit, ExportCall, Seen }
import codec
import csv
import random { Rng }
import sha256
import server/scenarios { TestClient, kill, start, wait }
import ../share/description { Description, Title }
import ../share/entry { Entry }
import ./activity { Activity }
import ./audits
import ./chance { pick }
import ./comparison
import ./main { play }
import ./merging { Link }
import ./model { Model, ModelRound, Move, Note, Person, Spot, Verdict }
import ./notebook
import ./pairing { Pair }
import ./rounds
import ./sections
import ./state { FindingKey }
import ./summaries { RoundSummary }
import ./team { Team, Teammate, attaching, marked_png, teammate }

with scenarios

type Game {
  people: List<Teammate>,  // in the order of Person
  audit_id: Text,
  section_ids: List<Text>,
  model: Model = Model {},
  last_seen: Map<Text, RoundSummary> = Map(),  // by round, as a lead's screen would have it
}

fn Game.new() -> Game {
  team = Team()
  Game {
    people: [copy team.lee, teammate("Max", :lead), copy team.ann, copy team.bo, teammate("Cy")],
    audit_id: team.audit_id,
    section_ids: List.filled_by(model.section_count, i => team.on_section("Page {i}").section_id),
  }
}

fn Game.id(self, person: Person) -> Text { @people[Int(person)].id }
fn Game.client(self, person: Person) -> read TestClient { @people[Int(person)].client }

// A 500 isn't a verdict, so a mutation that's only stopped by a rule fails the test.
fn verdict<T: Owned>(client: TestClient, call: ExportCall<T>) -> Verdict {
  _ = client.send(call) catch e {
    return match e.kind {
      :forbidden => :forbidden
      :not_found => :not_found
      :invalid => :invalid
      else => panic("the call failed: {e}")
    }
  }

  :accepted
}

// ## Taking an action

fn Game.assign(edit self, actor: Person, section: Int, first: Person, second: Person) {
  call = Server.rounds.assign(@section_ids[section], @id(first), @id(second))
  expected = @model.verdict_on_assigning(actor, section, first, second)
  if expected is :accepted {
    @model.assign(@client(actor).send(call), section, first, second)
  } else {
    expect verdict(@client(actor), call) == expected
  }
}

fn described(title: Str) -> Description {
  Description { title: Title.of(title) else panic("it's a title") }
}

// Sends what the page would, if it were up to date with `round`.
fn Game.send(edit self, actor: Person, round: ModelRound, move: Move) -> Verdict {
  (client, id) = (copy @client(actor), copy round.id)
  match move {
    :record(title) => verdict(client, Server.notebook.add(id, described(title)))
    :retitle(number, title) => {
      change = Edit.of(described(round.note(actor, number)?.title else "None"), described(title))
      verdict(client, Server.notebook.update(id, number, change))
    }
    :attach(number, picture) => verdict(client, attaching(id, number, bytes: marked_png(picture)))
    :delete(number) => {
      shown = client.send(Server.notebook.mine(id)).entries catch _ { List<Entry>() }
      entry = shown.first_where(it => it.number == number)
        else Entry { side: :first, number, barrier: described("None"), screenshot: none }
      verdict(client, Server.notebook.delete(id, Seen.of(entry)))
    }
    :use_notebook(days_ago) => {
      at = client.send(Server.activity.time()) - 24h * days_ago
      verdict(client, Server.notebook.note_work(id, at))
    }
    :finish => verdict(
      client,
      Server.notebook.finish(id, Seen.of(round.notebook(actor).map(it => it.number))),
    )
    :reopen_notebook => verdict(client, Server.notebook.reopen(id))
    :replace(leaver, newcomer) =>
      verdict(client, Server.rounds.replace_auditor(id, @id(leaver), @id(newcomer)))
    :call_off => {
      viewer = if actor.is_lead() { actor } else { :lee }
      if not round.is_called_off {
        @last_seen[id] = @client(viewer).send(Server.comparison.of_round(id)).round
      }

      verdict(client, Server.rounds.call_off(Seen.of(@last_seen[id])))
    }
    :pair(first, second) => verdict(client, Server.pairing.pair(id, Pair { first, second }))
    :unpair(first, second) => verdict(client, Server.pairing.unpair(id, Pair { first, second }))
    :mark_done => {
      pairs = round.pairs.map(((first, second)) => Pair { first, second })
      verdict(client, Server.pairing.mark_done(id, Seen.of(pairs)))
    }
    :reopen_pairing => verdict(client, Server.pairing.reopen(id, @seen_loss(round)))
    :link(known, own) => verdict(client, Server.merging.link(@link(known, own)))
    :unlink(known, own) => verdict(client, Server.merging.unlink(@link(known, own)))
    :finish_merging => {
      version = @client(:lee).send(Server.merging.of_round(id)).version catch _ { "" }
      verdict(client, Server.merging.mark_done(id, Seen.of(version)))
    }
    :reopen_merging => verdict(client, Server.merging.reopen(id, @seen_loss(round)))
  }
}

fn Game.key(self, spot: Spot) -> FindingKey { (spot.round_id, @id(spot.author), spot.number) }

fn Game.link(self, known: Spot, own: Spot) -> Link {
  Link { known: @key(known), barrier: @key(own) }
}

fn Game.seen_loss(self, round: ModelRound) -> Seen<Text> {
  if round.is_called_off { return Seen.of("") }
  Seen.of(@client(:lee).send(Server.merging.status(round.id)).loss.version)
}

// ## What people are shown

const picture_count = 2

fn picture_with(version: Str) -> Int {
  range(picture_count).first_where(it => codec.hex(sha256.sha256(marked_png(it))) == version)
    else panic("it's one that was attached")
}

fn as_notes(author: Person, entries: [Entry]) -> List<Note> {
  entries.map(it => Note {
    author,
    number: it.number,
    title: it.barrier.title,
    picture: it.screenshot.map(shown => picture_with(shown.version)),
  })
}

fn Game.check_summary(self, shown: RoundSummary, round: ModelRound) {
  expect (shown.id, shown.number, shown.section_id)
    == (round.id, round.number, @section_ids[round.section])
  for (seat, person) in [(copy shown.first, round.first), (copy shown.second, round.second)] {
    expect seat.id == @id(person) and (seat.finished_at is not none) == round.finished.has(person)
  }

  expect shown.tally.map(it => (Int(it.first), Int(it.second), Int(it.matches))) == round.counts()
}

fn Game.check_round(self, viewer: Person, round: ModelRound) {
  client = @client(viewer)
  for note in round.notes.filter(it => it.picture is not none) {
    status = client.get("/screenshots/{round.id}/{@id(note.author)}/{note.number}").status()
    expect status == if round.may_read(viewer, note.author) { 200 } else { 404 }
  }

  (mine, comparing) = (Server.notebook.mine(round.id), Server.comparison.of_round(round.id))
  if not round.is_shown_to(viewer) {
    expect verdict(client, mine) is :not_found and verdict(client, comparing) is :not_found
    return
  }

  if round.seats(viewer) {
    expect as_notes(viewer, client.send(mine).entries) == round.notebook(viewer)
  } else {
    expect verdict(client, mine) is :forbidden
  }

  shown = client.send(comparing)
  @check_summary(shown.round, round)
  notes = if round.is_revealed() { copy round.notes } else { List<Note>() }
  expect as_notes(round.first, shown.only_first) == notes.filter(
    it => it.author == round.first and not round.pairs.any(pair => pair.0 == it.number)
  )
  expect as_notes(round.second, shown.only_second) == notes.filter(
    it => it.author == round.second and not round.pairs.any(pair => pair.1 == it.number)
  )
  expect as_notes(round.first, shown.matches.map(it => it.first))
    == round.pairs.filter_map(it => round.note(round.first, it.0))
  expect as_notes(round.second, shown.matches.map(it => it.second))
    == round.pairs.filter_map(it => round.note(round.second, it.1))
}

fn Game.check_section(self, section: Int) {
  lead = @client(:max)
  shown = lead.send(Server.sections.one(@section_ids[section]))
  known = @model.knowledge(section)
  expect shown.known.map(it => it.findings.map(found => found.id))
    == known.barriers.map(it => it.map(spot => @key(spot)))

  for round in @model.rounds_of(section).filter(it => it.is_done) {
    linked = lead.send(Server.merging.of_round(round.id)).barriers.linked
    expect linked.map(it => (it.known.id, it.barrier.findings[0].id)).sorted()
      == round.links.map(it => (@key(it.0), @key(it.1))).sorted()
    later = @model.rounds_of(section).filter(it => it.number > round.number)
    expect lead.send(Server.merging.status(round.id)).loss.links == later.sum(it => it.links.size)
  }
}

fn Game.check_work(self, viewer: Person) {
  work = @client(viewer).send(Server.rounds.my_work())
  shown = @model.rounds.filter(it => it.is_shown_to(viewer))
  expect work.own.map(it => it.id)
    == shown.filter(it => it.seats(viewer)).reversed().map(it => it.id)
  to_pair = shown.filter(it => viewer.is_lead() and it.is_revealed() and not it.is_done)
  expect work.to_pair.map(it => it.id) == to_pair.map(it => it.id)
  to_merge = shown.filter(it => viewer.is_lead() and @model.is_waiting(it))
  expect work.to_merge.map(it => it.id) == to_merge.map(it => it.id)
}

fn Game.check_activity(self, viewer: Person) {
  shown = @client(viewer).send(Server.activity.current(:audit(@audit_id)))
  being_audited = @model.rounds.filter(it => it.is_shown_to(viewer) and not it.is_revealed())
  expect shown.size == being_audited.size
  for round in being_audited {
    unfinished = [round.first, round.second].filter(it => not round.finished.has(it))
    expect shown.get(round.id) == Map.of(unfinished, person => {
      days = round.days_idle(person, @model.today)
      (@id(person), days.map(it => Activity.days_ago(it)) else :not_started)
    })
  }
}

fn Game.check_audit(self) {
  audit = @client(:max).send(Server.audits.overview(@audit_id))
  expected = @model.ranking()
  expect audit.ranked.size == expected.size
  for at, known in expected {
    (shown, latest) = (audit.ranked[at], known.rounds[known.rounds.size - 1])
    expect shown.round_id == latest.id and shown.tally.found() == known.barriers.size
    expect (Int(shown.tally.first), Int(shown.tally.second), Int(shown.tally.matches))
      == known.counts
    expect shown.repeat_auditors.is_empty() != known.has_repeat_auditor()
    expect shown.round_to_merge
      == @model.rounds_of(latest.section).first_where(it => @model.is_waiting(it))?.number
  }

  waiting = @model.rounds.filter(it => @model.is_waiting(it))
  expect audit.to_merge.map(it => it.id).sorted() == waiting.map(it => it.id).sorted()
  under_way = @model.rounds.filter(it => not it.is_done and not it.is_called_off)
  expect audit.under_way.map(it => it.id).sorted() == under_way.map(it => it.id).sorted()
  for section, id in @section_ids {
    expect audit.unassigned.any(it => it.id == id) == @model.rounds_of(section).is_empty()
  }
}

// No two findings have the same title, so the titles say which of them have a row.
fn Game.check_spreadsheet(self) {
  rows = csv.rows(@client(:lee).get("/reports/{@audit_id}").body, ',')
  done = @model.rounds.filter(it => it.is_done)
  notes = done.flat_map(round => round.notes.filter(it => round.seats(it.author)))
  expect rows[1..].map(row => row[5]).sorted() == notes.map(it => it.title).sorted()

  known = range(model.section_count).flat_map(section => @model.knowledge(section).barriers)
  barrier_rows = csv.rows(@client(:lee).get("/reports/{@audit_id}/barriers").body, ',')
  expect barrier_rows[1..].map(row => row[7].split(',').list().size) == known.map(it => it.size)
}

// ## Drawing actions

// Most moves suit the round's stage and come from someone who may make them, so that rounds get to
// their end. The rest are anyone's, at any time.
fn draw(edit rng: Rng, played: Model, round: ModelRound, title: Text) -> (Person, Move) {
  (auditor, lead) =
    (pick(edit rng, [round.first, round.second]), pick(edit rng, [Person.lee, :max]))
  (anyone, number, other) = (pick(edit rng, Person.all), 1 + rng.below(3), 1 + rng.below(3))
  auditing: List<(Int, Person, Move)> = [
    (14, auditor, :record(title)),
    (2, auditor, :retitle(number, title)),
    (4, auditor, :attach(number, rng.below(picture_count))),
    (2, auditor, :delete(number)),
    (if round.notebook(auditor).size < 2 { 1 } else { 12 }, auditor, :finish),
    (2, auditor, :reopen_notebook),
    (2, lead, :replace(auditor, anyone)),
    (1, lead, :call_off),
  ]

  pairing: List<(Int, Person, Move)> = [
    (10, lead, :pair(number, other)),
    (2, lead, :unpair(number, other)),
    (if round.pairs.size < 2 { 1 } else { 8 }, lead, :mark_done),
    (1, lead, :reopen_pairing),
  ]

  (known, own) = draw_link(edit rng, played, round)
  merging: List<(Int, Person, Move)> = [
    (12, lead, :link(known, own)),
    (2, lead, :unlink(known, own)),
    (if round.links.size < 2 { 2 } else { 12 }, lead, :finish_merging),
    (1, lead, :reopen_merging),
    (1, lead, :reopen_pairing),
  ]

  if rng.below(5) == 0 {
    (_, actor, move) = pick(edit rng, auditing + pairing + merging)
    return (pick(edit rng, [actor, anyone]), move)
  }

  suitable = if round.is_done { merging } else if round.is_revealed() { pairing } else { auditing }
  (_, actor, move) = pick(edit rng, suitable.flat_map(it => List.filled(it.0, it)))
  (actor, move)
}

// Most join two barriers that could be linked. The rest have any finding at either end.
fn draw_link(edit rng: Rng, played: Model, round: ModelRound) -> (Spot, Spot) {
  (known, own) = (played.knowledge(round.section).barriers, round.barriers())
  if not round.links.is_empty() and rng.below(6) == 0 { return pick(edit rng, round.links) }
  if not known.is_empty() and not own.is_empty() and rng.below(4) > 0 {
    return (pick(edit rng, known)[0], pick(edit rng, own)[0])
  }

  other = pick(edit rng, played.rounds)
  (draw_spot(edit rng, other), draw_spot(edit rng, round))
}

fn draw_spot(edit rng: Rng, round: ModelRound) -> Spot {
  round.spot(
    pick(edit rng, [round.first, round.second, pick(edit rng, Person.all)]),
    1 + rng.below(3),
  )
}

fn has_work(played: Model, round: ModelRound) -> Bool {
  not round.is_called_off and (not round.is_done or played.is_waiting(round))
}

fn Game.take_turn(edit self, edit rng: Rng, turn: Int) {
  under_way = range(@model.rounds.size).filter(i => has_work(@model, @model.rounds[i]))
  if under_way.is_empty() or rng.below(25) == 0 {
    (actor, first, second) = (
      pick(edit rng, [Person.lee, :max, :lee, :ann]),
      pick(edit rng, Person.all),
      pick(edit rng, Person.all),
    )
    @assign(actor, rng.below(model.section_count), first, second)
  } else {
    at = if rng.below(8) == 0 { rng.below(@model.rounds.size) } else { pick(edit rng, under_way) }
    (actor, move) = draw(edit rng, @model, @model.rounds[at], "Barrier {turn}")
    sent = @send(actor, copy @model.rounds[at], move)
    expect sent == @model.apply(at, actor, move)
    if @model.rounds[at].is_revealed() { @check_section(@model.rounds[at].section) }
    @check_round(pick(edit rng, Person.all), @model.rounds[at])
  }

  @check_work(pick(edit rng, Person.all))
  @check_audit()
}

// This moves no round on, so it's drawn apart from the turns and takes none of their share.
fn Game.use_a_notebook(edit self, edit rng: Rng) {
  if @model.rounds.is_empty() { return }
  at = @model.rounds.size - 1 - rng.below(min(3, @model.rounds.size))
  round = copy @model.rounds[at]
  actor = pick(edit rng, [round.first, round.second, pick(edit rng, Person.all)])
  move = Move.use_notebook(pick(edit rng, [0, 0, 1, 3]))
  expect @send(actor, round, move) == @model.apply(at, actor, move)
}

fn range(size: Size) -> List<Int> { List.filled_by(size, i => i) }

fn play_game(seed: Int) -> Model {
  var game = Game(), rng = random.new(seed), aside = random.new(seed + 1)
  for turn in 0..400 {
    game.take_turn(edit rng, turn)
    if aside.below(6) == 0 { game.use_a_notebook(edit aside) }
    game.check_activity(pick(edit aside, Person.all))
    if turn % 20 == 19 {
      wait(24h)
      game.model.today += 1
    }

    if rng.below(100) == 0 {
      kill()
      start([])
    }
  }

  for viewer in Person.all {
    for round in game.model.rounds { game.check_round(viewer, round) }
  }

  game.check_spreadsheet()
  game.model
}

test "the server agrees with the model, whatever five people do" (seed: u32) {
  set_time_limit(5m)
  play(() => { _ = play_game(seed) })
}

// Games that stayed in their first rounds would pass the test above, and show little.
test "a game reaches merged rounds, replaced auditors' findings and rounds that are called off" {
  set_time_limit(5m)
  play(() => {
    played = play_game(7).rounds
    expect played.any(it => it.is_done and it.number > 1 and it.pairs.size > 1)
    expect played.any(round => round.is_done and round.notes.any(it => not round.seats(it.author)))
    expect played.any(it => it.is_called_off and not it.notes.is_empty())
    expect played.any(it => it.is_merged_by_lead and it.number > 2 and it.links.size > 1)
  })
}

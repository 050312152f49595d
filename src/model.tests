// The rules of SPEC.md and NOTES.md on plain lists, for sequences.tests to hold the server to. It
// imports none of the app's code, or one slip would change both.

pub type Person = lee | max | ann | bo | cy

pub fn Person.is_lead(self) -> Bool { self is :lee | :max }

pub type Verdict = accepted | forbidden | not_found | invalid

// What someone can do to a round. A number is a finding's, in the notebook that it's about.
pub type Move =
  | record(title: Text)
  | retitle(number: Int, title: Text)
  | attach(number: Int, picture: Int)
  | delete(number: Int)
  | use_notebook(days_ago: Int)  // which is reported only now
  | finish
  | reopen_notebook
  | replace(leaver: Person, newcomer: Person)
  | call_off
  | pair(first: Int, second: Int)
  | unpair(first: Int, second: Int)
  | mark_done
  | reopen_pairing
  | link(known: Spot, barrier: Spot)
  | unlink(known: Spot, barrier: Spot)
  | finish_merging
  | reopen_merging

// Where a finding is. A barrier is a list of these, and a link names each end by its first.
pub data Spot { round_id: Text, author: Person, number: Int }

pub data Note { author: Person, number: Int, title: Text, picture: Int? = none }

pub data ModelRound {
  id: Text,
  section: Int,
  number: Int,
  first: Person,
  second: Person,
  finished: List<Person> = [],
  notes: List<Note> = [],
  recorded_by: List<Person> = [],    // the author of each note there has been, even a deleted one
  worked: List<(Person, Int)> = [],  // each time that someone worked, with that day's number
  pairs: List<(Int, Int)> = [],
  is_done: Bool = false,
  links: List<(Spot, Spot)> = [],  // a known barrier, and one of this round's
  is_merged_by_lead: Bool = false,
  is_called_off: Bool = false,
}

pub fn ModelRound.seats(self, person: Person) -> Bool { person == @first or person == @second }
pub fn ModelRound.is_revealed(self) -> Bool { @finished.size == 2 }

pub fn ModelRound.is_shown_to(self, person: Person) -> Bool {
  not @is_called_off and (person.is_lead() or @seats(person))
}

pub fn ModelRound.notebook(self, author: Person) -> List<Note> {
  @notes.filter(it => it.author == author)
}

pub fn ModelRound.note(self, author: Person, number: Int) -> Note? {
  @notes.first_where(it => it.author == author and it.number == number)
}

pub fn ModelRound.may_read(self, reader: Person, author: Person) -> Bool {
  @is_shown_to(reader) and @seats(author) and (reader == author or @is_revealed())
}

// It's none if she hasn't started.
pub fn ModelRound.days_idle(self, person: Person, today: Int) -> Int? {
  today - (try @worked.filter(it => it.0 == person).map(it => it.1).max())
}

// The first auditor's count, the second's, and the matches.
pub fn ModelRound.counts(self) -> (Int, Int, Int)? {
  if @is_done {
    (@notebook(@first).size, @notebook(@second).size, @pairs.size)
  } else {
    none
  }
}

// Its pairs and its unpaired findings, A's before B's.
pub fn ModelRound.barriers(self) -> List<List<Spot>> {
  firsts = @notebook(@first).map(note => {
    partners = @pairs.filter(it => it.0 == note.number).map(it => @spot(@second, it.1))
    [@spot(@first, note.number)] + partners
  })

  alone = @notebook(@second).filter(note => not @pairs.any(it => it.1 == note.number))
  firsts + alone.map(note => List.filled(1, @spot(@second, note.number)))
}

pub fn ModelRound.spot(self, author: Person, number: Int) -> Spot {
  Spot { round_id: @id, author, number }
}

fn ModelRound.apply(edit self, actor: Person, move: Move) -> Verdict {
  is_for_leads =
    move is :replace(_, _) | :call_off | :pair(_, _) | :unpair(_, _) | :mark_done | :reopen_pairing
  if is_for_leads and not actor.is_lead() { return :forbidden }
  if not @is_shown_to(actor) { return :not_found }
  if not is_for_leads and not @seats(actor) { return :forbidden }

  is_writing = not @finished.has(actor)
  is_pairing = @is_revealed() and not @is_done
  match move {
    :record(title) if is_writing => {
      @recorded_by.push(actor)
      @notes.push(Note { author: actor, number: @recorded_by.count(it => it == actor), title })
    }
    :retitle(number, title) if is_writing =>
      return @change_note(actor, number, note => { note.title = title })
    :attach(number, picture) if is_writing => {
      if @note(actor, number)?.picture is some(earlier) and earlier != picture { return :invalid }
      return @change_note(actor, number, note => { note.picture = picture })
    }
    :delete(number) if is_writing => @notes.retain(it => (it.author, it.number) != (actor, number))
    :use_notebook(_) => {}
    :finish => if is_writing { @finished.push(actor) }
    :reopen_notebook if not @is_revealed() => @finished.retain(it => it != actor)
    :replace(leaver, newcomer)
      if @seats(leaver) and not @finished.has(leaver) and not @seats(newcomer) => if @first
          == leaver {
            @first = newcomer
          } else {
            @second = newcomer
          }
    :call_off if not @is_revealed() => @is_called_off = true
    :pair(first, second) if is_pairing => return @pair(first, second)
    :unpair(first, second) if is_pairing => if @pairs.has((first, second)) {
      @pairs.retain(it => it != (first, second))
      @drop_links(first, second)
    }
    :mark_done if is_pairing => @is_done = true
    :reopen_pairing => @is_done = false
    else => return :invalid
  }

  :accepted
}

fn ModelRound.change_note(
  edit self,
  author: Person,
  number: Int,
  change: fn(edit Note),
) -> Verdict {
  edit note =
    @notes.first_where(it => it.author == author and it.number == number) else return :not_found
  change(edit note)
  :accepted
}

fn ModelRound.pair(edit self, first: Int, second: Int) -> Verdict {
  if @note(@first, first) is none or @note(@second, second) is none { return :not_found }
  if @pairs.has((first, second)) { return :accepted }
  if @pairs.any(it => it.0 == first or it.1 == second) { return :invalid }
  @pairs.push((first, second))
  @pairs.sort()
  @drop_links(first, second)
  :accepted
}

fn ModelRound.drop_links(edit self, first: Int, second: Int) {
  changed = [@spot(@first, first), @spot(@second, second)]
  @links.retain(it => not changed.has(it.1))
}

// The oldest round is first, and those that were called off stay, for calls that still name them.
pub data Model { rounds: List<ModelRound> = [], today: Int = 0 }

pub const section_count = 3

pub fn Model.rounds_of(self, section: Int) -> List<ModelRound> {
  @rounds.filter(it => it.section == section and not it.is_called_off)
}

pub fn Model.verdict_on_assigning(
  self,
  actor: Person,
  section: Int,
  first: Person,
  second: Person,
) -> Verdict {
  if not actor.is_lead() { return :forbidden }
  if first != second and @rounds_of(section).all(it => it.is_done) { :accepted } else { :invalid }
}

pub fn Model.assign(edit self, id: Text, section: Int, first: Person, second: Person) {
  @rounds.push(ModelRound { id, section, number: @rounds_of(section).size + 1, first, second })
}

// What a section knows from its merged rounds, which are its first so many.
pub data Knowledge {
  rounds: List<ModelRound> = [],
  barriers: List<List<Spot>> = [],
  counts: (Int, Int, Int) = (0, 0, 0),  // the section's result
}

pub fn Knowledge.has_repeat_auditor(self) -> Bool {
  latest = @rounds.last() else return false
  @rounds[..@rounds.size - 1].any(it => it.finished.any(person => latest.seats(person)))
}

pub fn Model.knowledge(self, section: Int) -> Knowledge {
  var known = Knowledge {}
  for round in @rounds_of(section) {
    if not round.is_done or not (round.is_merged_by_lead or known.barriers.is_empty()) { break }
    known.counts = if known.barriers.is_empty() {
      round.counts() else panic("it's done")
    } else {
      (known.barriers.size, round.barriers().size, round.links.size)
    }

    for barrier in round.barriers() {
      if round.links.first_where(it => it.1 == barrier[0]) is some((target, _)) {
        at = known.barriers.find_where(it => it[0] == target) else panic("it's known")
        known.barriers[at] += barrier
      } else {
        known.barriers.push(barrier)
      }
    }

    known.rounds.push(round)
  }

  known
}

pub fn Model.is_waiting(self, round: ModelRound) -> Bool {
  round.is_done and round.number > @knowledge(round.section).rounds.size
}

pub fn Model.apply(edit self, at: Int, actor: Person, move: Move) -> Verdict {
  if move is :link(_, _) | :unlink(_, _) | :finish_merging | :reopen_merging {
    return @merge(at, actor, move)
  }

  verdict = @rounds[at].apply(actor, move)
  if verdict is :accepted and move is :reopen_pairing { @unmerge_from(at) }
  if verdict is :accepted and move is :reopen_notebook { @rounds[at].worked.push((actor, @today)) }
  if verdict is :accepted
      and move is :use_notebook(days_ago)
      and not @rounds[at].finished.has(actor) {
    @rounds[at].worked.push((actor, @today - days_ago))
  }

  verdict
}

fn Model.merge(edit self, at: Int, actor: Person, move: Move) -> Verdict {
  round = copy @rounds[at]
  if not actor.is_lead() { return :forbidden }
  if round.is_called_off { return :not_found }
  known = @knowledge(round.section)
  is_its_turn = round.is_done and round.number == known.rounds.size + 1
  match move {
    :link(target, barrier) if is_its_turn => {
      if not known.barriers.any(it => it[0] == target) { return :not_found }
      if not round.barriers().any(it => it[0] == barrier) { return :not_found }
      if round.links.has((target, barrier)) { return :accepted }
      if round.links.any(it => it.0 == target or it.1 == barrier) { return :invalid }
      @rounds[at].links.push((target, barrier))
    }
    :unlink(target, barrier) if is_its_turn =>
      @rounds[at].links.retain(it => it != (target, barrier))
    :finish_merging if is_its_turn => @rounds[at].is_merged_by_lead = true
    :reopen_merging => if round.is_merged_by_lead { @unmerge_from(at) }
    else => return :invalid
  }

  :accepted
}

fn Model.unmerge_from(edit self, at: Int) {
  (section, number) = (@rounds[at].section, @rounds[at].number)
  for edit round in @rounds {
    if round.section != section { continue }
    if round.number >= number { round.is_merged_by_lead = false }
    if round.number > number { round.links.clear() }
  }
}

// Each section that has a merged round, with the neediest first.
pub fn Model.ranking(self) -> List<Knowledge> {
  sections = List.filled_by(section_count, section => @knowledge(section))
  sections.filter(it => not it.rounds.is_empty()).sorted_by(known => {
    (first, second, matches) = known.counts
    found = known.barriers.size
    if found == 0 { return (3, 0, false, 0) }
    if matches == 0 { return (1, -found, false, 0) }
    var total = 0
    while total * matches < first * second { total += 1 }
    is_balanced = first < 3 * second and second < 3 * first
    (2, found - total, is_balanced, found)
  })
}

test "the model takes a round from its first finding to its result" {
  var round = ModelRound { id: "r", section: 0, number: 1, first: :ann, second: :bo }
  steps: List<(Person, Move, Verdict)> = [
    (:ann, :record("No label"), :accepted),
    (:bo, :record("No name"), :accepted),
    (:cy, :record("Mine"), :not_found),
    (:ann, :finish, :accepted),
    (:lee, :pair(1, 1), :invalid),
    (:bo, :finish, :accepted),
    (:bo, :pair(1, 1), :forbidden),
    (:lee, :pair(1, 1), :accepted),
    (:lee, :mark_done, :accepted),
  ]

  for (actor, move, verdict) in steps { expect round.apply(actor, move) == verdict }
  expect round.counts() == (1, 1, 1)
}

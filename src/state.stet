// What the server saves. Rows are held in memory, and each change is synced to a log on disk before
// the reply is sent. rules.stet has the rules that every change has to follow.
part merge_state
part rules
part upgrades
part validity

import server/backend_uploads { SavedFile }
import server/members
import server/private_rows { Private }
import server/saved_state
import server/store
import ../share/description { Description, Criterion, Details, Group, Location, Severity, Title }
import ../share/stage { MergeStage, Side, Stage }
import ./roles { Role }

// A form shows the message that follows each `where`.
pub type Name = Text
  where not it.is_blank() and it.char_count() <= 100, "Enter a name of up to 100 characters."

pub type Address = Text where it.char_count() <= 2_000, "Keep the address to 2,000 characters."

pub type Notes = Text where it.char_count() <= 5_000, "Keep this to 5,000 characters."

// What a lead says about an audit or a section. Its auditors read this above their notebooks.
pub data Scope { name: Name, address: Address = "", instructions: Notes = "" }

// The audit of one website.
pub data Audit { scope: Scope }

// A part of that website.
pub data Section { audit_id: Text, scope: Scope }

pub data SectionIndexes { audit: store.Index<Text> }

pub SectionIndexes is store.Indexes<Text, Section> {
  fn add_keys(edit self, _id: Text, section: Section) { @audit.add(section.audit_id) }
}

// One auditor's place in a round.
pub data Seat { auditor_id: Text, finished_at: Moment? = none }

// Two auditors' separate passes over a section. `paired_at` is when a lead said that the pairing
// was done.
pub data Round {
  section_id: Text,
  number: Int,
  first: Seat,
  second: Seat,
  paired_at: Moment? = none,
}
  where first.auditor_id != second.auditor_id
    and (paired_at is none or (first.finished_at is not none and second.finished_at is not none))

pub fn Round.seat(self, side: Side) -> read Seat {
  if side is :first { @first } else { @second }
}

pub fn Round.side_of(self, user_id: Str) -> Side? {
  if user_id == @first.auditor_id { return :first }
  if user_id == @second.auditor_id { :second } else { none }
}

// Whether both auditors have finished, which is when their findings stop being secret.
pub fn Round.is_revealed(self) -> Bool {
  // The rules and the mutations both call this, so only this claim would notice a mistake in it.
  claim result != (@first.finished_at is none or @second.finished_at is none)

  @first.finished_at is not none and @second.finished_at is not none
}

// Whether this person is one of the auditors, and hasn't finished.
pub fn Round.is_open_to(self, user_id: Str) -> Bool {
  // The rules and the mutations both call this, so only this claim would notice a mistake in it.
  claim result
    == ((user_id == @first.auditor_id and @first.finished_at is none)
      or (user_id == @second.auditor_id and @second.finished_at is none))

  @side_of(user_id) is some(side) and @seat(side).finished_at is none
}

pub fn Round.with_finish(self, side: Side, finished_at: Moment?) -> Round {
  match side {
    :first => Round { ..self, first: Seat { ..@first, finished_at } }
    :second => Round { ..self, second: Seat { ..@second, finished_at } }
  }
}

pub fn Round.stage(self) -> Stage {
  claim (result is :auditing) == (@first.finished_at is none or @second.finished_at is none)
  claim (result is :done) == (@paired_at is not none)

  if not @is_revealed() { :auditing } else if @paired_at is none { :pairing } else { :done }
}

pub data RoundIndexes {
  section: store.Index<Text>,
  under_way: store.Index<Text>,  // by section too, but only until the pairing is done
  auditor: store.Index<Text>,
}

pub RoundIndexes is store.Indexes<Text, Round> {
  fn add_keys(edit self, _id: Text, round: Round) {
    // The rule that rounds start in turn and the mutation that starts one both go by this index.
    claim every id: Text {
      @under_way.has(id)
        == (old @under_way.has(id) or (id == round.section_id and round.paired_at is none))
    }

    @section.add(round.section_id)
    if round.paired_at is none { @under_way.add(round.section_id) }
    @auditor.add(round.first.auditor_id)
    @auditor.add(round.second.auditor_id)
  }
}

// When an auditor last worked in a notebook. It's unknown if an earlier release assigned her, and
// she hasn't worked there since.
pub type LastWork = unknown | not_started | at(Moment)

pub data Finding { barrier: Description, screenshot: SavedFile? = none }

// The round's id, the author's id, and the finding's number in her notebook. An id from a counter
// that everyone shared would let an auditor tell how many findings the other had recorded.
pub type FindingKey = (Text, Text, Int)

// A pair is saved under its round's id and the first auditor's finding, and holds the number of the
// second auditor's. So the key keeps a first finding to one pair, and a rule on this index does the
// same for a second.
pub data PairIndexes { second: store.Index<(Text, Int)> }

pub PairIndexes is store.Indexes<(Text, Int), Int> {
  fn add_keys(edit self, key: (Text, Int), second: Int) { @second.add((key.0, second)) }
}

// A link is saved under one of a round's barriers, and holds the known barrier that it is. Each
// goes by the key of its first finding. As with pairs, a rule on this index keeps a known barrier
// to one link from each round.
pub data LinkIndexes { known: store.Index<(Text, Text, Text, Int)> }

pub LinkIndexes is store.Indexes<FindingKey, FindingKey> {
  fn add_keys(edit self, barrier: FindingKey, known: FindingKey) {
    @known.add((barrier.0, known.0, known.1, known.2))
  }
}

pub type State {
  // By user id. Show these to others, and not email addresses.
  pub names: store.Table<Text, Name> = store.Table(),
  pub audits: store.Table<Text, Audit> = store.Table(),  // by id
  pub sections: store.Table<Text, Section, store.InMemory, SectionIndexes> = store.Table(),
  pub rounds: store.Table<Text, Round, store.InMemory, RoundIndexes> = store.Table(),
  pub findings: store.Table<FindingKey, Private<Finding>> = store.Table(),  // owned by the author
  pub pairs: store.Table<(Text, Int), Int, store.InMemory, PairIndexes> = store.Table(),

  // By round and author. It's as secret as her findings, since it hints at how many she has.
  pub highest_deleted: store.Table<(Text, Text), Int> = store.Table(),

  // These two are kept apart from the rounds, since no auditor may learn of them.
  pub links: store.Table<FindingKey, FindingKey, store.InMemory, LinkIndexes> = store.Table(),
  pub merges: store.Table<Text, Moment> = store.Table(),  // by round, when a lead finished it

  // By round and auditor, so that it outlasts her being replaced. Read it by `last_work_of`.
  pub last_work: store.Table<(Text, Text), LastWork> = store.Table(),
}

pub State is store.Tables

// The highest number of any finding that has been deleted from a notebook, or 0.
pub fn State.highest_deleted_from(self, round_id: Text, author_id: Text) -> Int {
  // The rules and the mutations both call this, so it needs a claim of its own.
  claim result == (@highest_deleted.row((round_id, author_id)) else 0)

  @highest_deleted.get((round_id, author_id)) else 0
}

// Earlier releases saved no rows for this, so an auditor without one may well have worked.
pub fn State.last_work_of(self, round_id: Str, auditor_id: Str) -> LastWork {
  // The rules, the mutations and the query all call this, so it needs a claim of its own.
  spec is_seated = @rounds.row(round_id) is some(it)
    and (auditor_id == it.first.auditor_id or auditor_id == it.second.auditor_id)
  claim result
    == (@last_work.row((round_id, auditor_id)) else if is_seated { :unknown } else { :not_started })

  if @last_work.get((round_id, auditor_id)) is some(saved) { return saved }
  if @rounds.get(round_id)?.side_of(auditor_id) is none { :not_started } else { :unknown }
}

// Call this before someone takes or leaves a seat, which would change what having no row means.
pub fn State.keep_last_work(edit self, round_id: Str, auditor_id: Str) {
  @last_work.put((round_id, auditor_id), @last_work_of(round_id, auditor_id))
}

// Whether the round's first and second auditors have findings with these numbers.
pub fn State.has_findings(self, round_id: Str, round: Round, first: Int, second: Int) -> Bool {
  // The rules and the mutation that pairs both call this, so it needs a claim of its own.
  claim result
    == (@findings.row((round_id, round.first.auditor_id, first)) is not none
      and @findings.row((round_id, round.second.auditor_id, second)) is not none)

  @findings.has((round_id, round.first.auditor_id, first))
    and @findings.has((round_id, round.second.auditor_id, second))
}

pub const database = saved_state.Database<State>.new()

// Users sign in with an email address that they've shown is theirs. Their session is in a cookie.
pub const store_options: saved_state.Options = saved_state.Options {
  members: members.Options {
    token_transport: :cookie,
    names: :confirmed_emails,
    top_role: Role.admin.rank(),  // so that an admin who leaves can be removed by another
  },
}

// A small team with one section to audit, which most scenes start from.
import calls { ExportCall, Seen }
import codec
import server/scenarios { TestClient }
import ./pairing { Pair }
import ./people { invited }
import ./roles
import ./state { Name, Scope }
import ./audits
import ./comparison
import ./merging { Link }
import ./sections
import ./rounds
import ../share/description { Description, Title }
import ./notebook
import ./screenshots

pub data Teammate { client: TestClient, id: Text }

// Lee is the lead, and Ann and Bo are auditors. A new round is of `section_id`, by `first` and
// `second`. Those start out as Cart, in the audit of Shop, by Ann and Bo.
pub data Team {
  lee: Teammate,
  ann: Teammate,
  bo: Teammate,
  audit_id: Text,
  section_id: Text,
  first: Teammate,
  second: Teammate,
}

pub fn teammate(name: Str, role: roles.Role = :auditor) -> Teammate {
  (client, id) = invited(name, role)
  Teammate { client, id }
}

pub fn Team.new() -> Team {
  lee = teammate("Lee", :lead)
  audit_id = lee.client.send(Server.audits.add(Scope { name: "Shop" }))
  section_id = lee.client.send(Server.sections.add(audit_id, Scope { name: "Cart" }))
  (ann, bo) = (teammate("Ann"), teammate("Bo"))
  Team { lee, ann, bo, audit_id, section_id, first: ann, second: bo }
}

// Starts a round, and returns its id.
pub fn Team.assign(self) -> Text {
  @lee.client.send(Server.rounds.assign(@section_id, @first.id, @second.id))
}

pub fn titled(titles: [Title]) -> List<Description> { titles.map(title => Description { title }) }

// "Problem 1", "Problem 2" and so on.
pub fn numbered(count: Size) -> List<Description> {
  List.filled_by(count, i => Description { title: "Problem {i + 1}" })
}

pub fn Teammate.record_all(self, round_id: Str, findings: [Description]) {
  for it in findings { _ = @client.send(Server.notebook.add(round_id, it)) }
}

// Records a finding for each title.
pub fn Teammate.record(self, round_id: Str, titles: [Title]) {
  @record_all(round_id, titled(titles))
}

pub fn Teammate.finishing(self, round_id: Str) -> ExportCall<()> {
  numbers = @client.send(Server.notebook.mine(round_id)).entries.map(it => it.number)
  Server.notebook.finish(round_id, Seen.of(numbers))
}

pub fn Teammate.finish(self, round_id: Str) { @client.send(@finishing(round_id)) }

// Removes the screenshot that the finding has now.
pub fn Teammate.removing_screenshot(self, round_id: Str, number: Int) -> ExportCall<()> {
  entry =
    @client.send(Server.notebook.mine(round_id)).entries.first_where(it => it.number == number)
  Server.screenshots.remove(round_id, number, Seen.of(entry?.screenshot?.version else ""))
}

pub fn Team.finish_both(self, round_id: Str) {
  for auditor in [copy @first, copy @second] { auditor.finish(round_id) }
}

// Adds a round whose auditors have recorded these findings and finished, and returns its id. In
// each notebook, the findings whose numbers are in `pictured` have a screenshot.
pub fn Team.audited_with(
  self,
  firsts: [Description],
  seconds: [Description],
  pictured: [Int] = [],
) -> Text {
  round_id = @assign()
  @first.record_all(round_id, firsts)
  @second.record_all(round_id, seconds)
  for auditor in [copy @first, copy @second] {
    for number in pictured { auditor.client.send(attaching(round_id, number)) }
  }

  @finish_both(round_id)
  round_id
}

// The same, with so many numbered findings in each notebook.
pub fn Team.audited(self, firsts: Size, seconds: Size) -> Text {
  @audited_with(numbered(firsts), numbered(seconds))
}

pub fn Team.pair(self, round_id: Str, first: Int, second: Int) {
  @lee.client.send(Server.pairing.pair(round_id, Pair { first, second }))
}

// Pairs so many of the findings that have the same number, and marks the pairing as done.
pub fn Team.pair_up(self, round_id: Str, matches: Int) {
  pairs = List.filled_by(matches, i => Pair { first: i + 1, second: i + 1 })
  for it in pairs { @pair(round_id, it.first, it.second) }
  @lee.client.send(Server.pairing.mark_done(round_id, Seen.of(pairs)))
}

// Marks a pairing as done, with whatever pairs it has.
pub fn Team.mark_paired(self, round_id: Str) {
  matches = @lee.client.send(Server.comparison.of_round(round_id)).matches
  pairs = matches.map(it => Pair { first: it.first.number, second: it.second.number })
  @lee.client.send(Server.pairing.mark_done(round_id, Seen.of(pairs)))
}

// Adds a round whose pairing is done, with these findings and so many matches, and returns its id.
pub fn Team.paired_with(self, firsts: [Description], seconds: [Description], matches: Int) -> Text {
  round_id = @audited_with(firsts, seconds)
  @pair_up(round_id, matches)
  round_id
}

// The same, with so many numbered findings in each notebook.
pub fn Team.paired(self, firsts: Size, seconds: Size, matches: Int) -> Text {
  @paired_with(numbered(firsts), numbered(seconds), matches)
}

// Lists the section's known barriers, each as the names of its findings.
pub fn Team.known(self) -> List<Text> {
  @lee.client.send(Server.sections.one(@section_id)).known.map(it => it.names)
}

// Links a known barrier to one of a round's. Each goes by one of its findings, as in "R1 B2".
pub fn Team.link_of(self, round_id: Str, known: Str, barrier: Str) -> Link {
  shown = @lee.client.send(Server.merging.of_round(round_id)).barriers
  all = shown.only_known + shown.only_new + shown.linked.flat_map(it => [it.known, it.barrier])
  [one, other] = [known, barrier].map(name => {
    found = all.first_where(it => "{it.names},".contains("{name},")) else panic("it's listed")
    found.findings[0].id
  }) else panic("there are two")

  Link { known: one, barrier: other }
}

pub fn Team.link(self, round_id: Str, known: Str, barrier: Str) {
  @lee.client.send(Server.merging.link(@link_of(round_id, known, barrier)))
}

pub fn Team.finishing_merge(self, round_id: Str) -> ExportCall<()> {
  shown = @lee.client.send(Server.merging.of_round(round_id))
  Server.merging.mark_done(round_id, Seen.of(shown.version))
}

// Links so many more of a round's first barriers to the first known ones, and finishes merging.
pub fn Team.merge(self, round_id: Str, links: Int) {
  shown = @lee.client.send(Server.merging.of_round(round_id)).barriers
  for i in 0..links {
    link = Link { known: shown.only_known[i].id, barrier: shown.only_new[i].id }
    @lee.client.send(Server.merging.link(link))
  }

  @lee.client.send(@finishing_merge(round_id))
}

// What a lead's screen would now show as the cost of reopening a round.
pub fn Team.seen_loss(self, round_id: Str) -> Seen<Text> {
  Seen.of(@lee.client.send(Server.merging.status(round_id)).loss.version)
}

pub fn Team.reopen_pairing(self, round_id: Str) {
  @lee.client.send(Server.pairing.reopen(round_id, @seen_loss(round_id)))
}

// The same team and section, with these two auditing its new rounds.
pub fn Team.with_auditors(self, first: Teammate, second: Teammate) -> Team {
  Team { ..self, first, second }
}

// The same team, at work on a new section of the audit.
pub fn Team.on_section(self, name: Name) -> Team {
  Team { ..self, section_id: @lee.client.send(Server.sections.add(@audit_id, Scope { name })) }
}

// A PNG of one pixel.
pub fn png() -> List<u8> {
  codec.from_base64(
    "iVBORw0KGgoAAAANSUhEUgAAAAEAAAABCAYAAAAfFcSJAAAADUlEQVR42mNk+M9QDwADhgGAWjR9awAAAABJRU5ErkJggg=="
  ) else panic("it's base64")
}

// A picture that differs from the one for any other mark.
pub fn marked_png(mark: Int) -> List<u8> { concat([png(), "{mark}"]) }

pub fn attaching(round_id: Str, number: Int, bytes: List<u8> = png()) -> ExportCall<()> {
  picture: calls.Upload<8_000_000> = calls.Upload {
    client_file_name: "shot.png",
    client_content_type: "image/png",
    bytes,
  }

  Server.screenshots.attach(round_id, number, picture)
}

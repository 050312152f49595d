// These tests break each rule in rules.stet on purpose. The mutations never do, so nothing else
// would notice if a rule were weakened or removed.

import ../share/description { Title }

// Lee is a lead, and everyone else is an auditor.
fn is_allowed(before: State, user_id: Str, make_edit: fn(edit State)) -> Bool {
  role: Role = if user_id == "lee" { :lead } else { :auditor }
  var after = copy before, tx = saved_state.fake_tx(user_id, Moment.epoch(), role.rank())
  make_edit(edit after)
  saved_state.run_rules(before, after, edit tx)
  tx.broken_rule is none
}

test "only a lead can set someone else's name" {
  expect is_allowed(State {}, each("ann", "lee"), db => db.names.put("ann", "Ann"))
  expect not is_allowed(State {}, "bo", db => db.names.put("ann", "Ann"))
}

fn with_section() -> State {
  var db = State {}
  db.audits.insert("shop", Audit { scope: Scope { name: "Shop" } })
  db.sections.insert("cart", Section { audit_id: "shop", scope: Scope { name: "Cart" } })
  db
}

test "only a lead sets up audits and sections" {
  (user, bank) = (each("lee", "ann"), Audit { scope: Scope { name: "Bank" } })
  expect is_allowed(with_section(), user, db => db.audits.put("bank", bank)) == (user == "lee")
  expect is_allowed(with_section(), user, db => db.sections.remove("cart")) == (user == "lee")
}

test "a section doesn't outlive its audit" {
  stray = Section { audit_id: "bank", scope: Scope { name: "Loans" } }
  expect not is_allowed(with_section(), "lee", db => db.sections.put("loans", stray))
  expect not is_allowed(with_section(), "lee", db => db.audits.remove("shop"))
}

// Ann and Bo are assigned to the cart, and neither has finished.
fn with_round() -> State {
  var db = with_section()
  db.rounds.insert("r", round_of("ann", "bo"))
  db
}

fn round_of(first_id: Str, second_id: Str) -> Round {
  (first, second) = (Seat { auditor_id: first_id }, Seat { auditor_id: second_id })
  Round { section_id: "cart", number: 1, first, second }
}

// Saves a round as the mutations do, which leaves everyone's last work as it was.
fn save_round(edit db: State, id: Str, round: Round) {
  for auditor_id in ["ann", "bo", "cy", "di"] { db.keep_last_work(id, auditor_id) }
  db.rounds.put(id, round)
}

test "only a lead assigns auditors" {
  (user, before) = (each("lee", "ann"), each(with_round(), with_section()))
  expect is_allowed(before, user, db => save_round(edit db, "r", round_of("ann", "cy")))
    == (user == "lee")
  expect is_allowed(with_round(), user, db => db.rounds.remove("r")) == (user == "lee")
}

test "a round doesn't outlive its section" {
  expect not is_allowed(with_round(), "lee", db => db.sections.remove("cart"))
  expect not is_allowed(State {}, "lee", db => save_round(edit db, "r", round_of("ann", "bo")))
}

fn write(edit db: State, author_id: Str, number: Int, title: Title = "No label") {
  finding = Finding { barrier: Description { title } }
  db.findings.put(("r", author_id, number), Private(author_id, finding))
}

// Ann and Bo each have findings 1 and 2, and those who are named have finished.
fn with_findings(finished: [Str]) -> State {
  var db = with_round()
  for id in ["ann", "bo"] {
    for number in 1..=2 { write(edit db, id, number) }
  }

  for id in finished { set_finished(edit db, id, Moment.epoch()) }
  db
}

fn set_finished(edit db: State, auditor_id: Str, at: Moment?) {
  _ = db.rounds.update("r", round => {
    if auditor_id == "ann" { round.first.finished_at = at } else { round.second.finished_at = at }
  })
}

fn erase(edit db: State, author_id: Text, number: Int) {
  db.findings.remove(("r", author_id, number))
  db.highest_deleted.put(("r", author_id), number)
}

test "only its author changes a finding" {
  (user, before) = (each("ann", "bo", "lee"), with_findings([]))
  expect is_allowed(before, user, db => write(edit db, "ann", each(1, 3), "New")) == (user == "ann")
  expect is_allowed(before, user, db => erase(edit db, "ann", 1)) == (user == "ann")
}

test "a finding isn't written by an outsider, or after its author has finished" {
  before = with_findings(["ann"])
  expect not is_allowed(before, "cy", db => write(edit db, "cy", 1))
  expect not is_allowed(before, "ann", db => write(edit db, "ann", each(1, 3), "New"))
  expect not is_allowed(before, "ann", db => erase(edit db, "ann", 1))
}

test "a deleted finding's number isn't given to another" {
  expect not is_allowed(with_findings([]), "ann", db => db.findings.remove(("r", "ann", 2)))

  var before = with_findings([])
  erase(edit before, "ann", 2)
  number = each(2, 3)
  expect is_allowed(before, "ann", db => write(edit db, "ann", number)) == (number == 3)
  expect not is_allowed(before, "ann", db => db.highest_deleted.put(("r", "ann"), 1))
  expect not is_allowed(before, "ann", db => db.highest_deleted.remove(("r", "ann")))
}

test "the record of a deleted number doesn't outlive its round" {
  expect not is_allowed(with_section(), "ann", db => db.highest_deleted.put(("r", "ann"), 1))

  var before = with_round()
  before.highest_deleted.put(("r", "ann"), 1)
  expect not is_allowed(before, "lee", db => db.rounds.remove("r"))
}

test "only an auditor says whether she has finished" {
  (user, now) = (each("ann", "bo", "lee"), Moment.epoch())
  expect is_allowed(with_round(), user, db => set_finished(edit db, "ann", now)) == (user == "ann")
  expect is_allowed(with_findings(["bo"]), user, db => set_finished(edit db, "bo", none))
    == (user == "bo")

  already_finished = round_of("ann", "cy").with_finish(:second, now)
  before = each(with_round(), with_section())
  expect not is_allowed(before, user, db => save_round(edit db, "r", already_finished))
}

test "an auditor who has finished isn't replaced, though her partner can be" {
  (finisher, leaver) = (each("ann", "bo"), each("ann", "bo"))
  is_replaced = is_allowed(with_findings([finisher]), "lee", db => {
    for id in [leaver, "cy"] { db.keep_last_work("r", id) }
    _ = db.rounds.update("r", round => {
      seat = Seat { auditor_id: "cy" }
      if leaver == "ann" { round.first = seat } else { round.second = seat }
    })
  })

  expect is_replaced == (leaver != finisher)
}

test "once both have finished, that's final" {
  var before = with_round()
  for id in ["ann", "bo"] { set_finished(edit before, id, Moment.epoch()) }
  expect not is_allowed(before, "ann", db => set_finished(edit db, "ann", none))
  expect not is_allowed(before, "lee", db => save_round(edit db, "r", round_of("cy", "di")))
  expect not is_allowed(before, "lee", db => db.rounds.remove("r"))
}

const just_now = LastWork.at(Moment.epoch())

test "only an auditor's own work changes when she last worked" {
  user = each("ann", "bo", "lee")
  expect is_allowed(with_round(), user, db => db.last_work.put(("r", "ann"), just_now))
    == (user == "ann")

  var before = with_round()
  before.last_work.put(("r", "ann"), :at(Moment.epoch() - 1h))
  untrue = each(LastWork.unknown, :not_started, :at(Moment.epoch() + 1h))
  expect not is_allowed(before, user, db => db.last_work.put(("r", "ann"), untrue))
  expect not is_allowed(before, user, db => db.last_work.remove(("r", "ann")))
}

test "work may be saved late, but not ahead of the clock or in place of later work" {
  (saved, worked, is_right) = each(
    (-2h, -1h, true),
    (-1h, -2h, false),
    (-1h, 1ms, false),
    (1h, 0s, true),  // The clock has been set back.
    (1h, -1ms, false),
  )

  var before = with_round()
  before.last_work.put(("r", "ann"), :at(Moment.epoch() + saved))
  later = LastWork.at(Moment.epoch() + worked)
  expect is_allowed(before, "ann", db => db.last_work.put(("r", "ann"), later)) == is_right
}

test "work isn't noted for an outsider, or for an auditor who has finished" {
  user = each("ann", "cy")
  expect not is_allowed(with_findings(["ann"]), user, db => db.last_work.put(("r", user), just_now))
}

test "taking or leaving a seat doesn't change when anyone last worked" {
  (leaver, forgotten) = (each("ann", "bo"), each("nobody", "leaver", "newcomer"))
  is_replaced = is_allowed(with_round(), "lee", db => {
    if forgotten != "leaver" { db.keep_last_work("r", leaver) }
    if forgotten != "newcomer" { db.keep_last_work("r", "cy") }
    db.rounds.put("r", if leaver == "ann" { round_of("cy", "bo") } else { round_of("ann", "cy") })
  })

  expect is_replaced == (forgotten == "nobody")
  expect not is_allowed(with_section(), "lee", db => db.rounds.put("r", round_of("ann", "bo")))
}

test "changing a finding doesn't change when its author last worked" {
  change = each("add", "edit", "delete", "nothing")
  is_noted = is_allowed(with_findings([]), "ann", db => {
    if change == "add" { write(edit db, "ann", 3) }
    if change == "edit" { write(edit db, "ann", 1, "New") }
    if change == "delete" { erase(edit db, "ann", 1) }
    db.last_work.put(("r", "ann"), just_now)
  })

  expect is_noted == (change == "nothing")
}

test "when someone last worked doesn't outlive its round" {
  expect not is_allowed(with_section(), "ann", db => db.last_work.put(("r", "ann"), just_now))

  var before = with_round()
  before.last_work.put(("r", "ann"), just_now)
  expect not is_allowed(before, "lee", db => db.rounds.remove("r"))
}

// Both have finished, and Ann's first finding is paired with Bo's second.
fn with_pair() -> State {
  var db = with_findings(["ann", "bo"])
  db.pairs.insert(("r", 1), 2)
  db
}

test "only a lead pairs findings, and only once both have finished" {
  user = each("lee", "ann")
  expect is_allowed(with_pair(), user, db => db.pairs.put(("r", 2), 1)) == (user == "lee")
  expect is_allowed(with_pair(), user, db => db.pairs.remove(("r", 1))) == (user == "lee")
  expect not is_allowed(with_findings([each("ann", "bo")]), user, db => db.pairs.put(("r", 2), 1))
}

test "a pair has a finding from each notebook" {
  expect not is_allowed(with_pair(), "lee", db => db.pairs.put(("r", 3), 1))
  expect not is_allowed(with_pair(), "lee", db => db.pairs.put(("r", 2), 3))
}

test "a finding that only the other auditor has, or a replaced one, isn't paired" {
  var before = with_pair()
  for (author_id, number) in [("ann", 3), ("bo", 4), ("cy", 5)] {
    write(edit before, author_id, number)
  }

  (first, second) = (each(3, 4, 5), each(3, 4, 5))
  expect is_allowed(before, "lee", db => db.pairs.put(("r", first), second))
    == (first == 3 and second == 4)
}

test "a finding isn't saved under another author's name" {
  forged = Private("bo", Finding { barrier: Description { title: "No label" } })
  user = each("ann", "bo")
  expect not is_allowed(with_round(), user, db => db.findings.put(("r", "ann", 1), forged))
}

test "each finding pairs with at most one other" {
  expect not is_allowed(with_pair(), "lee", db => db.pairs.put(("r", 2), 2))
}

fn set_done(edit db: State) {
  _ = db.rounds.update("r", round => { round.paired_at = Moment.epoch() })
}

test "only a lead says that a pairing is done, and then the pairs are fixed" {
  expect not is_allowed(with_pair(), "ann", db => set_done(edit db))
  expect is_allowed(with_pair(), "lee", db => set_done(edit db))

  var done = with_pair()
  set_done(edit done)
  expect not is_allowed(done, "lee", db => db.pairs.put(("r", 2), 1))
  expect not is_allowed(done, "lee", db => db.pairs.remove(("r", 1)))
}

test "a round keeps its section and its number" {
  var before = with_findings(each(List<Str>(), ["ann", "bo"]))
  before.sections.insert("help", Section { audit_id: "shop", scope: Scope { name: "Help" } })
  user = each("lee", "ann")
  expect not is_allowed(before, user, db => {
    _ = db.rounds.update("r", round => { round.section_id = "help" })
  })

  expect not is_allowed(before, user, db => {
    _ = db.rounds.update("r", round => { round.number = 2 })
  })
}

fn add_round(edit db: State, id: Str, number: Int) {
  save_round(edit db, id, Round { ..round_of("cy", "di"), number })
}

test "a section gets its next round only when its others are done" {
  expect not is_allowed(each(with_round(), with_pair()), "lee", db => add_round(edit db, "s", 2))

  var done = with_pair()
  set_done(edit done)
  number = each(1, 2, 3)
  expect is_allowed(done, "lee", db => add_round(edit db, "s", number)) == (number == 2)
  expect not is_allowed(done, "lee", db => {
    for id in ["s", "t"] { add_round(edit db, id, 3) }
  })
}

test "a lead deletes someone's findings only by calling off their whole round" {
  before = with_findings(["ann"])
  expect not is_allowed(before, "lee", db => { _ = db.findings.remove_range(:under("r")) })
  expect not is_allowed(before, "lee", db => db.rounds.remove("r"))
  expect is_allowed(before, "lee", db => {
    _ = db.findings.remove_range(:under("r"))
    db.rounds.remove("r")
  })
}

// Rounds r, s and t are paired, with no pairs, and Ann has findings 1 and 2 in each. Round s has
// its first linked to r's first, and isn't merged yet.
fn with_link() -> State {
  var db = with_section()
  now = Moment.epoch()
  finished = round_of("ann", "bo").with_finish(:first, now).with_finish(:second, now)
  for at, id in ["r", "s", "t"] {
    db.rounds.insert(id, Round { ..finished, number: at + 1, paired_at: now })
    for number in 1..=2 {
      finding = Finding { barrier: Description { title: "No label" } }
      db.findings.put(anns(id, number), Private("ann", finding))
    }
  }

  db.links.put(anns("s", 1), anns("r", 1))
  db
}

fn anns(round_id: Str, number: Int) -> FindingKey { (round_id, "ann", number) }

fn with_merge() -> State {
  var db = with_link()
  db.merges.put("s", Moment.epoch())
  db
}

test "only a lead links, unlinks or merges" {
  (user, before) = (each("lee", "ann"), with_link())
  is_lead = user == "lee"
  expect is_allowed(before, user, db => db.links.put(anns("s", 2), anns("r", 2))) == is_lead
  expect is_allowed(before, user, db => db.links.remove(anns("s", 1))) == is_lead
  expect is_allowed(before, user, db => db.merges.put("s", Moment.epoch())) == is_lead
  expect is_allowed(with_merge(), user, db => db.merges.remove("s")) == is_lead
}

test "rounds are merged in order, and a merged round's links are fixed" {
  is_merged = each(false, true)
  before = if is_merged { with_merge() } else { with_link() }
  expect is_allowed(before, "lee", db => db.merges.put("t", Moment.epoch())) == is_merged
  expect is_allowed(before, "lee", db => db.links.put(anns("t", 1), anns("r", 1))) == is_merged
  expect is_allowed(before, "lee", db => db.links.put(anns("s", 2), anns("r", 2))) != is_merged
  expect is_allowed(before, "lee", db => db.links.remove(anns("s", 1))) != is_merged
}

test "a link joins a barrier to one that was known before, one to one" {
  misfit = each(anns("r", 1), anns("r", 3), anns("s", 2), anns("t", 1))
  expect not is_allowed(with_link(), "lee", db => db.links.put(anns("s", 2), misfit))
  expect not is_allowed(with_link(), "lee", db => db.links.put(anns("s", 3), anns("r", 2)))
  expect not is_allowed(with_merge(), "lee", db => db.links.put(anns("t", 1), anns("s", 1)))
}

fn set_unpaired(edit db: State, round_id: Str) {
  _ = db.rounds.update(round_id, round => { round.paired_at = none })
}

test "reopening a round unmerges it, and takes the later rounds' links and merges" {
  var before = with_merge()
  before.links.put(anns("t", 1), anns("r", 1))
  before.merges.put("t", Moment.epoch())
  (is_pairing, forgotten) = (each(false, true), each("nothing", "link", "merge", "own merge"))
  is_reopened = is_allowed(before, "lee", db => {
    if is_pairing { set_unpaired(edit db, "s") }
    if forgotten != "own merge" { db.merges.remove("s") }
    if forgotten != "merge" { db.merges.remove("t") }
    if forgotten != "link" { db.links.remove(anns("t", 1)) }
  })

  // If round s is left as it was, that's only a reopening of round t.
  expect is_reopened == (forgotten == "nothing" or (forgotten == "own merge" and not is_pairing))
}

test "a finding doesn't keep its link when it's paired or unpaired" {
  var before = with_link()
  set_unpaired(edit before, "s")
  before.findings.put(("s", "bo", 1), Private("bo", Finding {
    barrier: Description { title: "Mute" },
  }))

  before.links.put(("s", "bo", 1), anns("r", 2))
  (was_paired, drops_first, drops_second) =
    (each(false, true), each(false, true), each(false, true))
  if was_paired { before.pairs.put(("s", 1), 1) }
  is_changed = is_allowed(before, "lee", db => {
    if was_paired { db.pairs.remove(("s", 1)) } else { db.pairs.put(("s", 1), 1) }
    if drops_first { db.links.remove(anns("s", 1)) }
    if drops_second { db.links.remove(("s", "bo", 1)) }
  })

  expect is_changed == (drops_first and drops_second)
}

test "a finding from before groups were limited keeps all that it showed" (said: DescriptionV1) {
  kept = Finding.upgrade(FindingV1 { barrier: said }).barrier
  expect Group.all.all(group => kept.affects.has(group) == said.affects.has(group))
  expect (kept.title, kept.location, kept.criterion, kept.severity, kept.details)
    == (said.title, said.location, said.criterion, said.severity, said.details)
}

// How lately each auditor has worked. It isn't in `RoundSummary`, since a query that takes the time
// is run again every two seconds, and since no result or decision may depend on it.
import server/backend { Now, User }
import ./access { Among, OpenedRound }
import ./state { LastWork, State }

// It has whole days and no time, since someone who watched the time could count her bursts of work.
pub type Activity = unknown | not_started | days_ago(Int)

// By auditor's id, for those of a round who haven't finished.
pub type RoundActivity = Map<Text, Activity>

// Gives each of these rounds that's being audited and that the user may see, by its id.
export query current(user: User, db: State, now: Now, among: Among) -> Map<Text, RoundActivity> {
  claim succeeds and every id: Text { result.has(id) == access.watches(db, user, among, id) }
  claim succeeds and every id, shown in result { is_true_of(shown, db, id, now) }

  Map.of(access.rounds_being_audited(db, user, among), it => (it.id, in_round(db, it, now)))
}

// A page dates its reports of work by this.
export query time(_: User, now: Now) -> Moment { now }

fn in_round(db: State, opened: OpenedRound, now: Moment) -> RoundActivity {
  claim if db.rounds.row(opened.id) == opened.round { is_true_of(result, db, opened.id, now) }

  unfinished = [opened.round.first, opened.round.second].filter(it => it.finished_at is none)
  Map.of(unfinished, it => (it.auditor_id, as_of(db.last_work_of(opened.id, it.auditor_id), now)))
}

// Whether this has just the round's unfinished auditors, each by her work in that notebook.
spec fn is_true_of(shown: RoundActivity, db: State, round_id: Str, now: Moment) -> Bool {
  round = db.rounds.row(round_id) else return false
  every id: Text {
    shown.get(id)
      == if round.is_open_to(id) { some(as_of(db.last_work_of(round_id, id), now)) } else { none }
  }
}

fn as_of(last: LastWork, now: Moment) -> Activity {
  claim (result is :unknown) == (last is :unknown)
  claim (result is :not_started) == (last is :not_started)
  claim if last is :at(moment) and result is :days_ago(days) {
    days * 86_400_000_000 <= max(0, now.micros() - moment.micros()) < (days + 1) * 86_400_000_000
  }

  match last {
    :unknown => :unknown
    :not_started => :not_started
    // A query's time is read just before its data, and a clock can be set back.
    :at(moment) if moment > now => :days_ago(0)
    :at(moment) => :days_ago((now - moment).ms() / 24h.ms())
  }
}

// How lately each auditor has worked. It isn't in `RoundSummary`, since a query that takes the time
// is run again every two seconds, and since no result or decision may depend on it.
import server/backend { Now, User }
import ./access { OpenedRound }
import ./state { LastWork, State }

// It has whole days and no time, since someone who watched the time could count her bursts of work.
pub type Activity = unknown | not_started | days_ago(Int)

// By auditor's id, for those of a round who haven't finished.
pub type RoundActivity = Map<Text, Activity>

// Gives each round that's being audited and that the user may see, by its id.
export query current(user: User, db: State, now: Now) -> Map<Text, RoundActivity> {
  Map.of(access.rounds_being_audited(db, user), it => (it.id, in_round(db, it, now)))
}

fn in_round(db: State, opened: OpenedRound, now: Moment) -> RoundActivity {
  unfinished = [opened.round.first, opened.round.second].filter(it => it.finished_at is none)
  Map.of(unfinished, it => (it.auditor_id, as_of(db.last_work_of(opened.id, it.auditor_id), now)))
}

fn as_of(last: LastWork, now: Moment) -> Activity {
  match last {
    :unknown => :unknown
    :not_started => :not_started
    // A query's time is read just before its data, and a clock can be set back.
    :at(moment) if moment > now => :days_ago(0)
    :at(moment) => :days_ago((now - moment).ms() / 24h.ms())
  }
}

// The first screen, which has what's waiting for this person.
import icons
import ../../src/account
import ../../src/activity
import ../../src/rounds
import ./layout { Empty, Shell }
import ./round_parts { RoundGroup, is_open }

view HomeScreen() at "/" in Shell {
  live work = await Server.rounds.my_work()
  live activity = await Server.activity.current(:own)
  live is_lead = await Server.account.is_lead()
  live to_audit = @work.own.filter(round => is_open(round))
  live to_pair_or_merge = @work.to_pair + @work.to_merge
  live finished = @work.own.filter(round => not is_open(round) and not @to_pair_or_merge.has(round))

  <title>"Your work"</title>
  <h1>"Your work"</h1>
  if @to_audit.is_empty() and @to_pair_or_merge.is_empty() {
    <Empty icon={icons.notebook_pen} title="Nothing is waiting for you">
      if @is_lead {
        <p>"When both of a section's auditors have finished, it will be here to pair."</p>
        <a class="button primary" href="/audits">"Go to the audits"</a>
      } else {
        <p>"When a lead assigns you to a section, its notebook will be here."</p>
      }
    </Empty>
  }
  <RoundGroup title="To audit" rounds={@to_audit} purpose={:work} activity={@activity}/>
  <RoundGroup title="To pair" rounds={@work.to_pair} purpose={:work}/>
  <RoundGroup title="To merge" rounds={@work.to_merge} purpose={:merge}/>
  <RoundGroup title="Finished" rounds={@finished} purpose={:work} activity={@activity}/>
}

// The first screen, which has what's waiting for this person.
import icons
import ../../src/rounds
import ./layout { Empty, Shell }
import ./round_parts { RoundGroup, is_open }

view HomeScreen() at "/" in Shell {
  live mine = await Server.rounds.mine()
  live to_pair = await Server.rounds.to_pair()
  live finished = @mine.filter(round => not is_open(round) and not @to_pair.has(round))

  <title>"Your work"</title>
  <h1>"Your work"</h1>
  if @to_pair.is_empty() and not @mine.any(round => is_open(round)) {
    <Empty icon={icons.notebook_pen} title="Nothing is waiting for you">
      <p>"When a lead assigns you to a section, its notebook will be here."</p>
    </Empty>
  }
  <RoundGroup title="To audit" rounds={@mine.filter(round => is_open(round))}/>
  <RoundGroup title="To pair" rounds={@to_pair}/>
  <RoundGroup title="Finished" rounds={@finished}/>
}

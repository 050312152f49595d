// The dialog that assigns auditors opens when it's asked for, or not at all.
import calls { Seen }
import test_tabs { BrowserTab, css }
import server/scenarios { wait }
import ./main { play }
import ./rounds
import ./sections
import ./team { Team }

with scenarios, test_tabs

const under_way = "A round is under way. Another can start once it's paired or called off."

// The title of any dialog that's open, and any notice that's given in its place.
fn answers(tab: BrowserTab) -> List<Text> { tab.texts(css("dialog h2, main .alert")) }

type Ending = paired | called_off

// Ends Cart's newest round, and gives open screens time to follow.
fn end_round(team: Team, ending: Ending) {
  round = copy team.lee.client.send(Server.sections.one(team.section_id)).rounds[0]
  match ending {
    :paired => {
      for auditor in [copy team.ann, copy team.bo] { auditor.finish(round.id) }
      team.pair_up(round.id, 0)
    }
    :called_off => team.lee.client.send(Server.rounds.call_off(Seen.of(round)))
  }

  wait(5s)
}

test "a lead who wants another look is told of a round under way, and no dialog opens later" {
  play(() => {
    team = Team()
    first = team.audited(1, 1)
    team.pair_up(first, 1)
    _ = team.assign()
    tab = team.lee.client.open_tab("/rounds/{first}")
    tab.click("Take another look")
    at_once = answers(tab)

    end_round(team, each(:paired, :called_off))
    expect answers(tab) == []
    expect at_once == [under_way]
    tab.click("Take another look")
    expect answers(tab) == ["Who will audit Cart?"]
  })
}

// The dialog that assigns auditors opens when it's asked for, or not at all.
import calls { Seen }
import test_tabs { BrowserTab, css }
import server/scenarios { wait }
import ./main { play }
import ./rounds
import ./sections
import ./team { Team }

with scenarios, test_tabs

const under_way = "A round is under way. Another can start once it's paired or called off."

// The title of any dialog that's open, and any notice that's given in its place.
fn answers(tab: BrowserTab) -> List<Text> { tab.texts(css("dialog h2, main > .alert")) }

type Ending = paired | called_off

// Ends Cart's newest round, and gives open screens time to follow.
fn end_round(team: Team, ending: Ending) {
  round = copy team.lee.client.send(Server.sections.one(team.section_id)).looks[0].round
  match ending {
    :paired => {
      team.finish_both(round.id)
      team.pair_up(round.id, 0)
    }
    :called_off => team.lee.client.send(Server.rounds.call_off(Seen.of(round)))
  }

  wait(5s)
}

test "a lead who wants another look is told of a round under way, and no dialog opens later" {
  play(() => {
    team = Team()
    first = team.paired(1, 1, 1)
    _ = team.assign()
    tab = team.lee.client.open_tab("/rounds/{first}")
    tab.click("Take another look")
    at_once = answers(tab)

    end_round(team, each(:paired, :called_off))
    expect answers(tab) == []
    expect at_once == [under_way]
    tab.click("Take another look")
    expect answers(tab) == ["Who will audit Cart?"]
  })
}

// Each way that asking for the dialog can meet a round that's under way.
type Clash = started_earlier | started_meanwhile | started_by_her | started_with_lost_reply

// What she does with the screen before that round ends.
type Detour = stays | reloads | leaves_and_returns

test "however a round gets in the dialog's way, asking for it doesn't outlast that round" {
  play(() => {
    team = Team()
    first = team.paired(0, 0, 0)
    clash: Clash =
      each(:started_earlier, :started_meanwhile, :started_by_her, :started_with_lost_reply)
    if clash is :started_earlier { _ = team.assign() }
    tab = team.lee.client.open_tab("/rounds/{first}")
    tab.click("Take another look")
    if clash is :started_meanwhile { _ = team.assign() }
    is_her_round = clash is :started_by_her | :started_with_lost_reply
    if is_her_round {
      tab.type("Auditor A", "Ann (ann@example.com)")
      tab.type("Auditor B", "Bo (bo@example.com)")
      if clash is :started_with_lost_reply { tab.set_network(:lost_reply(2), only: "assign") }
      tab.click("Assign them")
    }

    wait(30s)
    meanwhile = answers(tab)
    match each(Detour.stays, :reloads, :leaves_and_returns) {
      :stays => {}
      :reloads => tab.reload()
      :leaves_and_returns => {
        tab.click("Your work")
        tab.back()
      }
    }

    end_round(team, each(:paired, :called_off))
    expect answers(tab) == []
    expect meanwhile == if is_her_round { List<Text>() } else { [under_way] }

    // Nor does the next round bring back the notice.
    _ = team.assign()
    wait(5s)
    expect answers(tab) == []
  })
}

test "a pairing that's reopened closes the dialog for good, and says why" {
  play(() => {
    team = Team()
    round = team.paired(0, 0, 0)
    tab = team.lee.client.open_tab("/sections/{team.section_id}")
    tab.click("Take another look")
    team.reopen_pairing(round)
    wait(5s)
    expect answers(tab) == [under_way]
    team.pair_up(round, 0)
    wait(5s)
    expect answers(tab) == []
  })
}

test "the link has the same answers when it's opened in a new tab" {
  play(() => {
    (team, is_busy) = (Team(), each(true, false))
    if is_busy { _ = team.assign() }
    tab = team.lee.client.open_tab("/sections/{team.section_id}?assign=true")
    expect answers(tab) == [if is_busy { under_way } else { "Who will audit Cart?" }]
  })
}

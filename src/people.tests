import test_tabs { css, open_tab }
import server/scenarios { TestClient, anonymous, checkpoint }
import ./account { mailed_code, sign_in_by_form, signed_in }
import ./main { play }
import ./people
import ./reset
import ./roles { Role }
import ./rounds
import ./team { Team }

// Returns someone whom the admin has invited, and their account's id.
pub fn invited(name: Str, role: Role = :auditor) -> (TestClient, Text) {
  (admin, since) = (signed_in("admin"), checkpoint())
  admin.send(Server.people.invite(name, "{name.lower_ascii()}@example.com", role))
  anonymous().send(Server.reset.set_password(mailed_code(name, since), "a-password"))
  (signed_in(name), id_of(admin, name))
}

fn id_of(staff: TestClient, name: Str) -> Text {
  everyone = staff.send(Server.people.list())
  copy (everyone.first_where(it => it.email == "{name.lower_ascii()}@example.com")
    else panic("not listed")).id
}

test "an admin invites someone as a lead, demotes them, and disables them"
    with scenarios, test_tabs {
  play(() => {
    (office, since) = (signed_in("admin").open_tab("/account"), checkpoint())
    office.click("People")
    office.type("Their name", "ann")
    office.type("Their email", "ann@example.com")
    office.type("Their role", "lead")
    office.click("Invite")
    anonymous().send(Server.reset.set_password(mailed_code("ann", since), "a-password"))

    ann = signed_in("ann")
    expect ann.send(Server.people.list()).size == 2
    office.click("Make ann@example.com auditor")
    expect ann.send(Server.people.list()) fails e and e.kind is :forbidden
    office.click("Disable ann@example.com")
    expect ann.send(Server.people.list()) fails e and e.kind is :signed_out
  })
}

test "leads can't give a role, or change their equals or an admin" with scenarios {
  play(() => {
    ((ann, _), _) = (invited("ann", :lead), invited("bo", :lead))
    inviting = Server.people.invite("cy", "cy@example.com", :lead)
    expect ann.send(inviting) fails e and e.kind is :forbidden
    for person in ann.send(Server.people.list()) {
      expect ann.send(Server.people.set_disabled(person.id, true)) fails e and e.kind is :forbidden
    }
  })
}

test "an admin can disable another, even the first, but not themselves" with scenarios {
  play(() => {
    ((ann, ann_id), first) = (invited("ann", :admin), signed_in("admin"))
    ann.send(Server.people.set_disabled(id_of(ann, "admin"), true))
    expect first.send(Server.people.list()) fails e and e.kind is :signed_out
    expect ann.send(Server.people.set_disabled(ann_id, true)) fails e and e.kind is :forbidden
  })
}

test "someone who is disabled and enabled again signs in where she was, and has her typing"
    with scenarios, test_tabs {
  play(() => {
    team = Team()
    tab = team.ann.client.open_tab("/rounds/{team.assign()}/notebook")
    tab.type("What's wrong", "No label")
    team.lee.client.send(Server.people.set_disabled(team.ann.id, true))
    expect scenarios.becomes_true(1m, () => tab.is_visible("Your session has ended."))
    expect tab.texts(css("dialog :is(a, button)"))
      == ["Sign in", "Forgot your password?", "Continue as a visitor", "Dismiss"]

    team.lee.client.send(Server.people.set_disabled(team.ann.id, false))
    sign_in_by_form(tab, "ann", "a-password")
    expect tab.value("What's wrong") == "No label"
    tab.click("Add to my notebook")
    expect tab.texts(css(".finding h3")) == ["A1 No label"]
  })
}

test "someone who is assigned, and deleted before she accepts, can be replaced"
    with scenarios, test_tabs {
  play(() => {
    (team, _) = (Team(), invited("Cy"))
    lee = copy team.lee.client
    lee.send(Server.people.invite("Eve", "eve@example.com", :auditor))
    _ = lee.send(Server.rounds.assign(team.section_id, id_of(lee, "Eve"), team.bo.id))
    tab = lee.open_tab("/people")
    tab.click("Delete eve@example.com")
    tab.visit("/sections/{team.section_id}")
    expect tab.texts(css(".auditors li")) == ["A Someone who left not started", "B Bo not started"]

    tab.click("Replace Someone who left")
    tab.type("New auditor", "Cy (cy@example.com)")
    tab.click("Replace")
    expect tab.texts(css(".auditors li")) == ["A Cy not started", "B Bo not started"]
  })
}

import test_tabs { css }
import server/scenarios
import ./account { joined }
import ./main { play }
import ./people { invited }

with scenarios

test "a lead starts an audit, but not without a name" with test_tabs {
  play(() => {
    tab = invited("Lee", :lead).0.open_tab("/audits")
    expect tab.has_text(css(".empty"), "No audits yet")
    tab.click("New audit")
    tab.type("Name", " ")
    tab.click("Start the audit")
    expect tab.is_visible("Enter a name of up to 100 characters.")
    tab.type("Name", "City library")
    tab.click("Start the audit")
    expect tab.texts(css(".audit-card h2")) == ["City library"]
  })
}

test "an auditor can't list or start audits" with test_tabs {
  play(() => {
    ann = joined("Ann")
    expect not ann.open_tab("/").is_visible("Audits")
    expect ann.send(Server.audits.list()) fails e and e.kind is :forbidden
    expect ann.send(Server.audits.add(AuditDetails { name: "Mine" })) fails e
      and e.kind is :forbidden
  })
}

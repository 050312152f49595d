import test_tabs { css }
import server/scenarios
import ./main { play }
import ./people { invited }

with scenarios

test "a lead starts an audit, but not without a name" with test_tabs {
  play(() => {
    tab = invited("Lee", :lead).0.open_tab("/audits")
    expect tab.has_text(css(".empty"), "No audits yet")
    tab.click("New audit")
    tab.type("Name", " ")
    tab.click("Start the audit")
    expect tab.is_visible("Enter a name of up to 100 characters.")
    tab.type("Name", "City library")
    tab.click("Start the audit")
    expect tab.texts(css("h1")) == ["City library"]
    tab.click("All audits")
    expect tab.texts(css(".audit-card h2")) == ["City library"]
  })
}

test "a lead adds, renames and deletes a section, and then deletes the audit" with test_tabs {
  play(() => {
    lee = invited("Lee", :lead).0
    audit_id = lee.send(Server.audits.add(Scope { name: "Shop" }))
    tab = lee.open_tab("/audits/{audit_id}")
    tab.click("Add a section")
    tab.type("Name", "Cart")
    tab.click("Add the section")
    expect not tab.is_visible("Delete")
    expect lee.send(Server.audits.delete(audit_id, Seen.of(Scope { name: "Shop" }))) fails e
      and e.message == "Delete this audit's sections first."

    tab.click("Cart")
    tab.click("Edit")
    tab.type("Name", "Basket")
    tab.click("Save")
    expect tab.texts(css("h1")) == ["Basket"]
    tab.click("Delete")
    tab.click("Delete the section")
    tab.click("Delete")
    tab.click("Delete the audit")
    expect tab.has_text(css(".empty"), "No audits yet")
  })
}

test "a lead's edit doesn't overwrite one that another has just saved" {
  play(() => {
    (lee, max) = (invited("Lee", :lead).0, invited("Max", :lead).0)
    shop = Scope { name: "Shop" }
    id = lee.send(Server.audits.add(shop))
    _ = max.send(Server.audits.update(id, Edit.of(shop, Scope { name: "Store" })))
    expect lee.send(Server.audits.update(id, Edit.of(shop, Scope { name: "Market" }))) fails e
      and e.code == "changed_elsewhere"
    expect lee.send(Server.audits.overview(id)).scope.name == "Store"
  })
}

test "a late Delete leaves an audit that another lead has since rewritten" with test_tabs {
  play(() => {
    (lee, max) = (invited("Lee", :lead).0, invited("Max", :lead).0)
    (draft, rewritten) = (Scope { name: "Test" }, Scope { name: "Shop", instructions: "Use NVDA." })
    id = lee.send(Server.audits.add(draft))
    tab = lee.open_tab("/audits/{id}")
    tab.set_network(:late_request(10s))
    tab.click("Delete")
    tab.click("Delete the audit")
    _ = max.send(Server.audits.update(id, Edit.of(draft, rewritten)))
    scenarios.wait(20s)
    expect max.send(Server.audits.list()).map(it => it.scope) == [rewritten]
  })
}

test "an address is only a link if it's a web page's" with test_tabs {
  play(() => {
    (lee, address) = (invited("Lee", :lead).0, each("https://shop.example/", "javascript:alert(1)"))
    tab = lee.open_tab("/audits/{lee.send(Server.audits.add(Scope { name: "Shop", address }))}")
    expect tab.has_text(css("hgroup"), address)
    expect tab.count(css("hgroup a[target]")) == if address.starts_with("https") { 1 } else { 0 }
  })
}

test "an auditor can't list or start audits" with test_tabs {
  play(() => {
    ann = invited("Ann").0
    expect not ann.open_tab("/").is_visible("Audits")
    expect ann.send(Server.audits.list()) fails e and e.kind is :forbidden
    expect ann.send(Server.audits.add(Scope { name: "Mine" })) fails e and e.kind is :forbidden
  })
}

// The example in README.md, step by step.
import test_tabs { css, open_tab }
import server/scenarios { checkpoint }
import ./account { mailed_code, sign_in_by_form }
import ./main { play }

test "a newcomer gets from two invitations to an estimate, in one browser"
    with scenarios, test_tabs {
  play(() => {
    (tab, since) = (open_tab("/"), checkpoint())
    sign_in_by_form(tab, "admin", "a-password")
    tab.click("People")
    for name in ["Ann", "Bo"] {
      tab.type("Their name", name)
      tab.type("Their email", "{name.lower_ascii()}@example.com")
      tab.click("Invite")
    }

    for step in ["Audits", "New audit"] { tab.click(step) }
    tab.type("Name", "Shop")
    for step in ["Start the audit", "Add a section"] { tab.click(step) }
    tab.type("Name", "Cart")
    for step in ["Add the section", "Assign auditors to Cart"] { tab.click(step) }
    tab.type("Auditor A", "Ann (ann@example.com)")
    tab.type("Auditor B", "Bo (bo@example.com)")
    tab.click("Assign them")

    notebooks: List<(Text, List<Text>)> = [
      ("ann", ["No label", "Low contrast", "No captions"]),
      ("bo", ["No label", "Focus trap"]),
    ]
    for (name, titles) in notebooks {
      tab.visit("/reset#{mailed_code(name, since)}")
      tab.type("Password", "a-long-password")
      for step in ["Set password", "Sign in with it"] { tab.click(step) }
      sign_in_by_form(tab, name, "a-long-password")
      tab.click("Cart")
      for title in titles {
        tab.type("What's wrong", title)
        tab.click("Add to my notebook")
      }

      for step in ["Finish", "I've finished"] { tab.click(step) }
    }

    tab.click("Sign out")
    sign_in_by_form(tab, "admin", "a-password")
    for step in ["Cart", "Same problem: A1 and B1", "Done pairing", "Show the result"] {
      tab.click(step)
    }

    expect tab.texts(css(".verdict, .summary, .working, .alert")) == [
      "About 2 barriers missed",
      "4 found of an estimated 6, which is 66%.",
      "3 × 2 ÷ 1 match = 6",
      "With so few matches, take this as a rough guess.",
    ]
  })
}

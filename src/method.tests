import test_tabs { css }
import server/scenarios
import ./main { play }
import ./people { invited }

test "the sliders on How it works show the estimate and its working" with scenarios, test_tabs {
  play(() => {
    tab = invited("Ann").0.open_tab("/method")
    expect tab.texts(css("svg .count")) == ["6", "4", "4", "6"]
    expect tab.is_visible("10 × 8 ÷ 4 matches = 20")

    tab.type("Found by both", "3")
    expect tab.is_visible("About 12 barriers missed")
    expect tab.is_visible("15 found of an estimated 27, which is 55%.")
    expect tab.is_visible("10 × 8 ÷ 3 matches = 27, rounded up")
    expect tab.count(css(".alert")) == 0

    // There can't be more matches than the shorter list has findings.
    tab.type("The second auditor found", "2")
    expect tab.texts(css("svg .count")) == ["8", "2", "0", "0"]
    expect tab.is_visible("Too lopsided to tell what was missed") and tab.count(css(".alert")) == 2

    tab.type("Found by both", "0")
    expect tab.is_visible("No estimate") and tab.texts(css("svg .count")) == ["10", "0", "2", "?"]
  })
}

test "the sliders warn of a lopsided result" with scenarios, test_tabs {
  play(() => {
    tab = invited("Ann").0.open_tab("/method")
    tab.type("Found by both", "3")
    for (first, second) in [(9, 3), (3, 9)] {
      tab.type("The first auditor found", "{first}")
      tab.type("The second auditor found", "{second}")
      expect tab.texts(css(".verdict, .alert, .summary")) == [
        "Too lopsided to tell what was missed",
        "Lopsided: one auditor found far fewer than the other, so the estimate can't be relied on.",
        "9 found of an estimated 9, which is 100%.",
      ]
    }

    tab.type("The first auditor found", "8")
    tab.type("The second auditor found", "3")
    expect tab.texts(css(".verdict, .alert")) == ["No sign that any were missed"]
  })
}

test "How it works explains merging" with scenarios, test_tabs {
  play(() => {
    tab = invited("Ann").0.open_tab("/method")
    expect tab.is_visible("Another look adds to what's known")
    expect tab.has_text(css("main"), "18 × 14 ÷ 9 = 28. That's 23 found and about 5 missed.")
  })
}

test "findings combine into their worst severity, and the first place and steps that are given" {
  findings = [
    Description { title: "No label", location: " ", criterion: "1.4.10", affects: [:motor] },
    Description { title: "No name", location: "Cart", criterion: "1.4.3", severity: :blocker },
    Description { title: "Silent", criterion: "1.4.10", affects: [:motor, :blind], details: "Tab" },
    Description { title: "Mute", location: "Row 1", severity: :minor, details: "Listen" },
  ]

  expect Combined(findings) == Combined {
    title: "No label",
    location: "Cart",
    criteria: ["1.4.3", "1.4.10"],
    severity: :blocker,
    affects: [:blind, :motor],
    details: "Tab",
  }
}

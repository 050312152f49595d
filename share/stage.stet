// How far a round has got. The auditors work apart, the lead pairs their findings, and it's done.
pub table Stage | label: Str {
  auditing      | "Being audited"
  pairing       | "Ready to pair"
  done          | "Paired"
}

// Which of a round's two auditors someone is.
pub table Side | letter: Str {
  first        | "A"
  second       | "B"
}

// A finding goes by its author's letter and its number in her notebook, as in "B3".
pub fn Side.finding_name(self, number: Int) -> Text { "{@letter}{number}" }

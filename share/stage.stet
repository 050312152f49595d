// How far a round has got. The auditors work apart, the lead pairs their findings, and it's done.
pub table Stage | label: Str {
  auditing      | "Being audited"
  pairing       | "Ready to pair"
  done          | "Paired"
}

// Whether a round's barriers are among its section's known ones. A paired round with nothing known
// before it needs no merging, and any other waits until a lead has merged it.
pub type MergeStage = unpaired | unneeded | waiting | merged

pub fn MergeStage.is_merged(self) -> Bool { self is :unneeded | :merged }

// Which of a round's two auditors someone is.
pub table Side | letter: Str {
  first        | "A"
  second       | "B"
}

// A finding goes by its author's letter and its number in her notebook, as in "B3".
pub fn Side.finding_name(self, number: Int) -> Text { "{@letter}{number}" }

// Among other rounds' findings, it has its round's number too, as in "R2 B3".
pub fn Side.finding_name_in(self, round: Int, number: Int) -> Text {
  "R{round} {@finding_name(number)}"
}

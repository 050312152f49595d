// How far a round has got. The auditors work apart, the lead pairs their findings, and it's done.
pub table Stage | label: Str {
  auditing      | "Being audited"
  pairing       | "Ready to pair"
  done          | "Paired"
}

// Which of a round's two auditors someone is.
pub table Side | letter: Str {
  first        | "A"
  second       | "B"
}

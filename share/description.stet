// What an auditor writes down in a finding.
import ./wcag

pub type Title = Text
  where not it.is_blank() and it.char_count() <= 200, "Say what's wrong, in up to 200 characters."

pub type Location = Text where it.char_count() <= 500, "Keep this to 500 characters."
pub type Details = Text where it.char_count() <= 5_000, "Keep this to 5,000 characters."
pub type Criterion = Text where wcag.is_criterion(it), "Choose one of the criteria."

// The worst is first.
pub table Severity | label: Str | meaning: Str {
  blocker          | "Blocker"  | "Someone can't finish the task"
  serious          | "Serious"  | "It takes great effort"
  moderate         | "Moderate" | "It slows someone down"
  minor            | "Minor"    | "It's an annoyance"
}

// Who is shut out.
pub table Group | label: Str {
  blind         | "Blind"
  low_vision    | "Low vision"
  deaf          | "Deaf or hard of hearing"
  motor         | "Motor"
  cognitive     | "Cognitive"
}

// No group is there twice, so the list is never longer than the table above.
pub type Groups = List<Group> where Set.of(it).size == it.size, "Choose each group just once."

// What one finding says. Findings, entries and `notebook.add` have theirs under the name `barrier`,
// since that's how it's saved and sent. A barrier itself can have several (src/barriers.stet).
pub data Description {
  title: Title,
  location: Location = "",
  criterion: Criterion? = none,
  severity: Severity = :moderate,
  affects: Groups = [],
  details: Details = "",
}

// Names each affected group once, and always in the same order.
pub fn names_of(groups: [Group]) -> Text {
  Group.all.filter(group => groups.has(group)).map(group => Text(group.label)).join(", ")
}

// What several findings say about one barrier, taken together.
pub data Combined {
  title: Text,
  location: Text,
  criteria: List<Text>,
  severity: Severity,
  affects: List<Group>,
  details: Text,
}

pub fn Combined.new(findings: [Description]) -> Combined {
  require not findings.is_empty()

  // Nobody is told that a barrier is milder than a finding says, or that it spares a group.
  claim every it in findings { Int(result.severity) <= Int(it.severity) }
  claim any it in findings { it.severity == result.severity }
  claim every group: Group {
    result.affects.has(group) == findings.any(it => it.affects.has(group))
  }

  worst = findings.min_by(it => Int(it.severity)) else panic("there's a finding")
  Combined {
    title: findings[0].title,
    location: findings.first_where(it => not it.location.is_blank())?.location else "",
    criteria: wcag.in_order(findings.filter_map(it => it.criterion.map(number => Text(number)))),
    severity: worst.severity,
    affects: Group.all.filter(group => findings.any(it => it.affects.has(group))),
    details: findings.first_where(it => not it.details.is_blank())?.details else "",
  }
}

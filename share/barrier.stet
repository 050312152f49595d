// What an auditor writes down about a barrier.
import ./wcag

pub type Title = Text
  where not it.is_blank() and it.char_count() <= 200, "Say what's wrong, in up to 200 characters."

pub type Location = Text where it.char_count() <= 500, "Keep this to 500 characters."
pub type Details = Text where it.char_count() <= 5_000, "Keep this to 5,000 characters."
pub type Criterion = Text where wcag.is_criterion(it), "Choose one of the criteria."

pub table Severity | label: Str | meaning: Str {
  blocker          | "Blocker"  | "Someone can't finish the task"
  serious          | "Serious"  | "It takes great effort"
  moderate         | "Moderate" | "It slows someone down"
  minor            | "Minor"    | "It's an annoyance"
}

// Who is shut out.
pub table Group | label: Str {
  blind         | "Blind"
  low_vision    | "Low vision"
  deaf          | "Deaf or hard of hearing"
  motor         | "Motor"
  cognitive     | "Cognitive"
}

// No group is there twice, so the list is never longer than the table above.
pub type Groups = List<Group> where Set.of(it).size == it.size, "Choose each group just once."

pub data Barrier {
  title: Title,
  location: Location = "",
  criterion: Criterion? = none,
  severity: Severity = :moderate,
  affects: Groups = [],
  details: Details = "",
}

// Names each affected group once, and always in the same order.
pub fn Barrier.affected(self) -> Text {
  Group.all.filter(group => @affects.has(group)).map(group => Text(group.label)).join(", ")
}

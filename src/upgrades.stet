// Rows as earlier releases saved them, and how each is read today.
part of state

// Its list of who is affected had no limit.
data DescriptionV1 {
  title: Title,
  location: Location = "",
  criterion: Criterion? = none,
  severity: Severity = :moderate,
  affects: List<Group> = [],
  details: Details = "",
}

data FindingV1 { barrier: DescriptionV1, screenshot: SavedFile? = none }

pub FindingV1 is store.Row

pub Finding is store.Row {
  version = 2

  // A group was only ever shown once, so nobody sees a difference.
  fn upgrade(take old: FindingV1) -> Finding {
    DescriptionV1 { title, location, criterion, severity, affects, details } = old.barrier
    once_each = Group.all.filter(group => affects.has(group))
    Finding {
      barrier: Description { title, location, criterion, severity, affects: once_each, details },
      screenshot: old.screenshot,
    }
  }
}

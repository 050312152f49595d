// An audit's findings and its known barriers as spreadsheets, for the people who will fix them.
import calls
import csv
import error
import server/backend { Request, Staff, User }
import server/http
import server/sheets
import ../share/description { names_of }
import ../share/entry { Entry }
import ../share/wcag
import ./access
import ./barriers { Barrier }
import ./comparison { Comparison }
import ./state { database, State }
import ./summaries { RoundSummary }

pub fn download_findings(lead: Staff, request: Request, id: Str) -> http.Response {
  database.read(request, db => {
    // A lead may see everything that's in the sheet, so the only refusal is a missing audit.
    sheet = findings_sheet(db, lead, id) catch calls.CallError(_) { fail error.not_found() }
    sheets.download("findings.csv", sheet)
  })
}

pub fn download_barriers(lead: Staff, request: Request, id: Str) -> http.Response {
  database.read(request, db => {
    sheet = barriers_sheet(db, lead, id) catch calls.CallError(_) { fail error.not_found() }
    sheets.download("barriers.csv", sheet)
  })
}

fn sheet_with(headings: [Text]) -> csv.Writer {
  var sheet = csv.Writer.for_people(',', List.filled(headings.size, csv.ColumnFormat.words))
  sheet.write_row(headings)
  sheet
}

const barrier_headings: List<Text> = [
  "Section",
  "What's wrong",
  "Severity",
  "WCAG criteria",
  "Where",
  "Affects",
  "How to reproduce it",
  "Findings",
]

fn barriers_sheet(db: State, lead: Staff, audit_id: Str) -> csv.Writer {
  _ = access.audit(db, lead, audit_id)
  var sheet = sheet_with(barrier_headings)
  for (section_id, section) in access.sections(db, lead, audit_id) {
    for barrier in barriers.known(db, lead, section_id) {
      sheet.write_row(barrier_row(section.scope.name, barrier))
    }
  }

  sheet
}

fn barrier_row(section_name: Str, barrier: Barrier) -> List<Text> {
  said = barrier.combined
  [
    section_name,
    said.title,
    said.severity.label,
    said.criteria.map(number => wcag.label(number)).join("; "),  // Their names have commas.
    said.location,
    names_of(said.affects),
    said.details,
    barrier.names,
  ]
}

const finding_headings: List<Text> = [
  "Section", "Round", "Finding", "Found by", "Same problem as", "What's wrong", "Severity",
  "WCAG criterion", "Where", "Affects", "How to reproduce it",
]

// Has a row for each finding, from the rounds whose pairing is done.
fn findings_sheet(db: State, lead: Staff, audit_id: Str) -> csv.Writer {
  _ = access.audit(db, lead, audit_id)
  var sheet = sheet_with(finding_headings)
  for (section_id, _) in access.sections(db, lead, audit_id) {
    for opened in reverse access.rounds_of(db, lead, section_id) {
      if opened.round.stage() is :done {
        write_round(edit sheet, comparison.of_round(User.of_staff(lead), db, opened.id))
      }
    }
  }

  sheet
}

fn write_round(edit sheet: csv.Writer, compared: Comparison) {
  for pair in compared.matches {
    sheet.write_row(row(compared.round, pair.first, pair.second.name()))
    sheet.write_row(row(compared.round, pair.second, pair.first.name()))
  }

  for entry in compared.only_first + compared.only_second {
    sheet.write_row(row(compared.round, entry, ""))
  }
}

fn row(round: RoundSummary, entry: Entry, same_as: Str) -> List<Text> {
  said = entry.barrier
  [
    round.section_name,
    "{round.number}",
    entry.name(),
    if entry.side is :first { round.first.name } else { round.second.name },
    same_as,
    said.title,
    said.severity.label,
    wcag.label(said.criterion else ""),
    said.location,
    names_of(said.affects),
    said.details,
  ]
}

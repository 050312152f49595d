// An audit's findings as a spreadsheet, for the people who will fix them.
import calls
import csv
import error
import server/backend { Request, Staff, User }
import server/http
import server/sheets
import ../share/barrier { names_of }
import ../share/wcag
import ./access
import ./comparison { Comparison }
import ./notebook { Entry }
import ./state { database, State }
import ./summaries { RoundSummary }

const headings: List<Text> = [
  "Section", "Round", "Finding", "Found by", "Same problem as", "What's wrong", "Severity",
  "WCAG criterion", "Where", "Affects", "How to reproduce it",
]

pub fn download(lead: Staff, request: Request, id: Str) -> http.Response {
  database.read(request, db => {
    // A lead may see everything that's in the sheet, so the only refusal is a missing audit.
    sheet = sheet_of(db, lead, id) catch calls.CallError(_) { fail error.not_found() }
    sheets.download("findings.csv", sheet)
  })
}

// Has a row for each finding, from the rounds whose pairing is done.
fn sheet_of(db: State, lead: Staff, audit_id: Str) -> csv.Writer {
  _ = access.audit(db, lead, audit_id)
  var sheet = csv.Writer.for_people(',', List.filled(headings.size, csv.ColumnFormat.words))
  sheet.write_row(headings)
  for (section_id, _) in access.sections(db, lead, audit_id) {
    for opened in reverse access.rounds_of(db, lead, section_id) {
      if opened.round.stage() is :done {
        write_round(edit sheet, comparison.of_round(User.of_staff(lead), db, opened.id))
      }
    }
  }

  sheet
}

fn write_round(edit sheet: csv.Writer, compared: Comparison) {
  for found in compared.matches {
    sheet.write_row(row(compared.round, found.first, name_of(found.second)))
    sheet.write_row(row(compared.round, found.second, name_of(found.first)))
  }

  for entry in compared.only_first + compared.only_second {
    sheet.write_row(row(compared.round, entry, ""))
  }
}

fn row(round: RoundSummary, entry: Entry, same_as: Str) -> List<Text> {
  barrier = entry.barrier
  [
    round.section_name,
    "{round.number}",
    name_of(entry),
    if entry.side is :first { round.first.name } else { round.second.name },
    same_as,
    barrier.title,
    barrier.severity.label,
    wcag.label(barrier.criterion else ""),
    barrier.location,
    names_of(barrier.affects),
    barrier.details,
  ]
}

fn name_of(entry: Entry) -> Text { entry.side.finding_name(entry.number) }

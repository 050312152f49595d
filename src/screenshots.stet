// A finding's screenshot, which is as private as the finding.
import calls { Seen }
import server/backend { After, Request, Tx, User }
import server/backend_uploads { SavedFile }
import server/http
import server/private_rows { Private }
import ./access
import ./state { database, Finding, State }

data NewScreenshot { round_id: Text, number: Int, picture: calls.Upload<8_000_000> }

NewScreenshot is backend_uploads.Change {
  fn save(self, user: User, edit db: State, edit _tx: Tx, file: SavedFile) {
    var finding = access.finding_to_change(db, user, @round_id, @number)
    if not file.is_picture() {
      fail calls.invalid("Choose a PNG, JPEG, GIF or WebP picture.")
    }

    // Uploads can overtake each other, so the last to arrive may not be the last that she chose.
    if finding.screenshot is some(saved) and saved.file.sha256 != file.file.sha256 {
      fail calls.invalid("This finding already has a screenshot. Remove that one first.")
    }

    finding.screenshot = copy file
    db.findings.put((@round_id, user.id, @number), Private(user.id, finding))
  }
}

export mutation attach(
  _: User,
  round_id: Text,
  number: Int,
  picture: calls.Upload<8_000_000>,
) -> After<NewScreenshot, ()> {
  run in background

  After(NewScreenshot { round_id, number, picture })
}

// `seen` is the version of the picture that she was shown.
export mutation remove(user: User, edit db: State, round_id: Text, number: Int, seen: Seen<Text>) {
  var finding = access.finding_to_change(db, user, round_id, number)
  seen.check_unchanged(finding.screenshot?.file.sha256 else return)
  finding.screenshot = none
  db.findings.put((round_id, user.id, number), Private(user.id, finding))
}

// A finding that's hidden gets the same answer as one that doesn't exist.
pub fn send(
  caller: http.SignedIn<Text>,
  edit out: http.Stream,
  request: Request,
  round_id: Str,
  author_id: Str,
  number: Int,
) {
  folder = database.upload_folder()
  backend_uploads.send(request, caller, database.state(), folder, edit out, (db, user) => {
    access.finding(db, user, (round_id, author_id, number))?.screenshot else fail calls.not_found()
  })
}

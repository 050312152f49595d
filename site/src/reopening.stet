// Reopening a pairing or a merging, which undoes the merging of later rounds.
import calls { Seen }
import widgets/dialog
import ../../src/merging { Loss }

// `what` is "pairing" or "merging".
pub view ReopenButton(what: Str, loss: Loss, on.reopen: Seen<Text>) {
  live decision = calls.deciding_on(loss.version)

  fn reopen() {
    is_sure = loss.rounds.is_empty()
      or await dialog.confirm(
        "Reopen this {what}?",
        detail: warning(loss),
        accept: "Reopen it",
        is_destructive: true,
      )

    if is_sure { await on.reopen(@decision.seen) }
  }

  <button on.click={await reopen()}>"Reopen the {what}"</button>
}

fn warning(loss: Loss) -> Text {
  later = loss.rounds.map(number => "round {number}").join(" and ")
  "{loss.links.with_noun("link", "links")} will be deleted from {later}. "
    + "This round keeps its own, but it and the later ones won't count until they're merged again."
}

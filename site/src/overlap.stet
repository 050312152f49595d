// Draws the overlap of two auditors' findings or of a section's rounds, and the estimate that comes
// from it.
import ../../share/estimate { Tally }
import ../../share/ranking { Standing }

// Whose the two counts are: two auditors', or those of a merged round and the ones before it.
pub type Sources = auditors(first: Text, second: Text) | rounds(latest: Int)

pub view Overlap(tally: Tally, sources: Sources) {
  <div class="card overlap">
    <Venn tally={tally} sources={sources}/>
    <div class="stack">
      <Verdict tally={tally} sources={sources}/>
    </div>
  </div>
}

fn imbalance(tally: Tally, sources: Sources) -> Text {
  match sources {
    :auditors(_, _) => "one auditor found far fewer than the other"
    :rounds(latest) if tally.second < tally.first =>
      "round {latest} found far fewer than the earlier rounds"
    :rounds(latest) => "the earlier rounds found far fewer than round {latest}"
  }
}

view Verdict(tally: Tally, sources: Sources) {
  found = tally.found()
  (noun, nouns) = if sources is :rounds(_) { ("link", "links") } else { ("match", "matches") }

  if tally.estimate() is some(estimate) {
    <h2 class="verdict">
      match estimate.missed {
        0 if tally.is_lopsided() => "Too lopsided to tell what was missed"
        0 => "No sign that any were missed"
        else => "About {estimate.missed.with_noun("barrier", "barriers")} missed"
      }
    </h2>
    if tally.is_lopsided() {
      <p class="alert warning">
        <span>
          <strong>"Lopsided"</strong>
          ": {imbalance(tally, sources)}, so the estimate can't be relied on."
        </span>
      </p>
    }
    <p class="summary">
      "{found} found of an estimated {estimate.total}, which is {estimate.percent_found()}%."
    </p>
    <OverlapBar tally={tally}/>
    <p class="working muted">
      "{tally.first} × {tally.second} ÷ {tally.matches.with_noun(noun, nouns)} = {estimate.total}"
      if tally.first * tally.second % tally.matches != 0 { ", rounded up" }
    </p>
    if tally.is_rough() {
      <p class="alert warning">"With so few {nouns}, take this as a rough guess."</p>
    }
  } else {
    <h2 class="verdict">"No estimate"</h2>
    <p class="summary">
      if found == 0 {
        "Neither auditor found a barrier, so there's no overlap to go by."
      } else if sources is :rounds(latest) {
        "{found} found, and none by both the earlier rounds and round {latest}. An estimate needs a link, and having none suggests that much was missed."
      } else {
        "{found} found, and none by both. An estimate needs a match, and having none suggests that much was missed."
      }
    </p>
  }
}

// Goes wherever a lopsided result is shown without its `Verdict`.
pub view LopsidedBadge() { <span class="badge warning">"Lopsided"</span> }

// A section's warnings and marks, which go wherever its result is shown.
pub view StandingBadges(standing: Standing) {
  tally = standing.tally

  if tally.is_lopsided() { <LopsidedBadge/> }
  if tally.found() == 0 {
    <span class="badge">"Nothing found"</span>
  } else if tally.estimate() is none {
    <span class="badge danger">"No match"</span>
  } else if tally.is_rough() {
    <span class="badge warning">"Rough guess"</span>
  }
  if not standing.repeat_auditors.is_empty() { <span class="badge warning">"Repeat auditor"</span> }
  if standing.round_to_merge is some(number) {
    <span class="badge primary">"Round {number} to merge"</span>
  }
}

// The circles have a fixed size, so that every number has room. `OverlapBar` is the one to scale.
view Venn(tally: Tally, sources: Sources) {
  (first_name, second_name, first_short, second_short): (Text, Text, Text, Text) = match sources {
    :auditors(first, second) => (first, second, "A", "B")
    :rounds(latest) => ("the earlier rounds", "round {latest}", "earlier", "round {latest}")
  }

  missed: Text = if tally.estimate() is some(estimate) { "{estimate.missed}" } else { "?" }

  <figure>
    <svg
      viewBox="0 0 340 200"
      role="img"
      aria-label="{tally.only_first()} found only by {first_name}, {tally.matches} by both, and {tally.only_second()} only by {second_name}"
    >
      <rect x="1" y="1" width="338" height="198" rx="14"/>
      <circle class="first" cx="102" cy="100" r="80"/>
      <circle class="second" cx="190" cy="100" r="80"/>
      <Region x={68} y={102} count="{tally.only_first()}" label="only {first_short}"/>
      <Region x={146} y={102} count="{tally.matches}" label="both"/>
      <Region x={225} y={102} count="{tally.only_second()}" label="only {second_short}"/>
      <Region x={297} y={165} count={missed} label="missed"/>
    </svg>
    <figcaption class="row">
      if sources is :rounds(latest) {
        <span class="first"><b class="tag">"Earlier rounds"</b></span>
        <span class="second"><b class="tag">"Round {latest}"</b></span>
      } else {
        <span class="first"><b class="tag">"A"</b>" {first_name}"</span>
        <span class="second"><b class="tag">"B"</b>" {second_name}"</span>
      }
    </figcaption>
  </figure>
}

view Region(x: Int, y: Int, count: Str, label: Str) {
  <g transform="translate({x} {y})">
    <text class="count">{count}</text>
    <text y="19">{label}</text>
  </g>
}

// Shows the shares that one auditor found, that both did, that the other did, and that neither did.
// Its figures are always beside it in words, so screen readers skip it. With no estimate there's no
// bar, since a full one would say that nothing was missed.
pub view OverlapBar(tally: Tally) {
  estimate = tally.estimate() else return

  <div class="overlap-bar" aria-hidden="true">
    <span class="first" style.flex-grow="{tally.only_first()}"></span>
    <span class="both" style.flex-grow="{tally.matches}"></span>
    <span class="second" style.flex-grow="{tally.only_second()}"></span>
    <span class="missed" style.flex-grow="{estimate.missed}"></span>
  </div>
}

pub view OverlapKey(standings: List<Standing>) {
  (first, second) = match standings.count(it => it.merged_round is not none) {
    0 => ("Only A", "Only B")
    merged if merged == standings.size => ("Only earlier rounds", "Only the last merged round")
    else => ("Only A, or earlier rounds", "Only B, or the last merged round")
  }

  <p class="overlap-key muted" aria-hidden="true">
    <span><i class="first"></i>{first}</span>
    <span><i class="both"></i>"Both"</span>
    <span><i class="second"></i>{second}</span>
    <span><i class="missed"></i>"Missed"</span>
  </p>
}

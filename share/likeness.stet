// Guesses which findings describe the same problem. It only suggests, and a lead decides.
import text_search
import ./description { Description, Criterion }

// An item in each of two lists, by their positions.
pub data Guess { first: Size, second: Size }

// A score is the percentage of words that two findings share, with a bonus for the same criterion.
// That criterion isn't enough alone, since one page can fail it in many ways.
const criterion_bonus = 30
const least_score = 50

// Each item is the findings of one barrier, and is as likely as the closest of them. Gives the
// likeliest first. No item is in two guesses, and `ruled_out` is never guessed.
pub fn guesses(
  firsts: [List<Description>],
  seconds: [List<Description>],
  ruled_out: fn(Guess) -> Bool,
) -> List<Guess> {
  var chosen = List<Guess>()
  for (_, guess) in scored(firsts, seconds).sorted_by(((score, _)) => -score) {
    is_taken = chosen.any(it => it.first == guess.first or it.second == guess.second)
    if not is_taken and not ruled_out(guess) { chosen.push(guess) }
  }

  chosen
}

// One finding of the item at `position`.
data Wording { position: Size, words: Set<Text>, criterion: Criterion? }

fn wordings(items: [List<Description>]) -> List<Wording> {
  var all = List<Wording>()
  for position, findings in items {
    for it in findings {
      all.push(Wording { position, words: key_words(it), criterion: it.criterion })
    }
  }

  all
}

fn scored(firsts: [List<Description>], seconds: [List<Description>]) -> List<(Int, Guess)> {
  var likely = List<(Int, Guess)>()
  others = wordings(seconds)
  for one in wordings(firsts) {
    for other in others {
      is_same_criterion = one.criterion is not none and one.criterion == other.criterion
      bonus = if is_same_criterion { criterion_bonus } else { 0 }
      score = percent_shared(one.words, other.words) + bonus
      if score >= least_score {
        likely.push((score, Guess { first: one.position, second: other.position }))
      }
    }
  }

  likely
}

fn percent_shared(one: Set<Text>, other: Set<Text>) -> Int {
  var shared = 0
  for word in one {
    if other.has(word) { shared += 1 }
  }

  if shared == 0 { 0 } else { 200 * shared / (one.size + other.size) }
}

const filler =
  "a an and are at be by can for from has have in is it its no not of on or t the to with"

// The words of a finding's title and location, ignoring case, accents and a final s.
fn key_words(said: Description) -> Set<Text> {
  var spaced = ""
  for c in text_search.fold("{said.title} {said.location}").chars {
    spaced.push_char(if is_punctuation(c) { ' ' } else { c })
  }

  var words = Set<Text>()
  for word in spaced.words() {
    stem = word.strip_suffix("s") else word
    if not stem.is_empty() and not " {filler} ".contains(" {word} ") { words.add(stem) }
  }

  words
}

fn is_punctuation(c: Char) -> Bool {
  c is '!'..='/' | ':'..='@' | '['..='`' | '{'..='~' | '‘'..='”'
}

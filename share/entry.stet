// A finding as the page shows it.
import ./description { Description }
import ./stage { Side }

// What the page needs to ask for a screenshot. With `version` in its address, a browser never shows
// an earlier picture in a new one's place.
pub data Picture { round_id: Text, author_id: Text, version: Text }

pub data Entry { side: Side, key number: Int, barrier: Description, screenshot: Picture? }

pub fn Entry.name(self) -> Text { @side.finding_name(@number) }

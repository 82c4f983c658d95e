// Each night's unfinished attempt, which the browser keeps. It isn't a slot, since it's put back
// only as the night opens, and mustn't follow another tab.
import ./rules/attempt { Attempt }
import ./rules/kept
import ./rules/route { CheckedRoof }

// Each night has its own key, so that tabs on different nights can't lose each other's lines.
fn key(number: Int) -> Text { "two-over-the-wall.night.{number}" }

pub fn text(number: Int) -> Text? { Storage.get(:local, key(number)) }

pub fn find(number: Int, checked: CheckedRoof) -> Attempt? {
  kept.decode(try text(number), checked)
}

pub fn keep(number: Int, attempt: Attempt) {
  // Keeping a line can't touch the stars, or another night's line.
  claim before Storage.set(_, changed, _) { changed == "two-over-the-wall.night.{number}" }

  // If there's no room, an older line would come back without the tugs and the hint since then.
  if attempt.is_over() or not Storage.set(:local, key(number), kept.encode(attempt)) {
    _ = Storage.set(:local, key(number), none)
  }
}

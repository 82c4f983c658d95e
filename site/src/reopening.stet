// When the night that's showing is opened again, as a reload would open it. There are two times:
// - The player chooses it in the list, and it has been escaped here or changed in another tab.
//   Otherwise choosing it changes nothing, so that Undo still works.
// - Back brings the whole page out of the browser's cache, with a line that may be out of date.
import ./rules/attempt { Attempt }
import ./rules/route { CheckedRoof }
import ./unfinished

// What has become of the night since this tab last opened or changed it, when `kept` was its text.
type Standing = unchanged(kept: Text?) | escaped | changed_elsewhere

var times_chosen = Map<Int, Int>()

// The list calls this, since the link to the night that's showing leads nowhere new.
pub fn choose(number: Int) { @times_chosen.get_or_insert(number, 0) += 1 }

// A night, for as long as it's showing.
pub helper visit(number: Int, checked: CheckedRoof) {
  pub var resumed = unfinished.find(number, checked)

  // A view that has this as its key starts afresh from `resumed` at each opening.
  pub var opening = 1
  var standing = Standing.unchanged(unfinished.text(number))

  task reopen_when_chosen {
    restart on @times_chosen.get(number)

    look_for_change()
    if @standing is :escaped | :changed_elsewhere { reopen() }
  }

  task reopen_from_cache {
    loop {
      await Window.wait_for(["pagehide"])
      await Window.wait_for(["pageshow"])
      reopen()
    }
  }

  // Another tab's change counts even if it's undone before the night is chosen.
  task watch_other_tabs {
    loop {
      await Window.wait_for(["storage"])
      look_for_change()
    }
  }

  // Call this with each change that's made here.
  pub fn keep(attempt: Attempt) {
    unfinished.keep(number, attempt)
    @standing = if attempt.is_over() { :escaped } else { :unchanged(unfinished.text(number)) }
  }

  fn look_for_change() {
    if @standing is :unchanged(kept) and unfinished.text(number) != kept {
      @standing = :changed_elsewhere
    }
  }

  fn reopen() {
    @resumed = unfinished.find(number, checked)
    @standing = :unchanged(unfinished.text(number))
    @opening += 1
  }
}

// The album, as the browser keeps it. It has a key of its own, so that nothing that happens to the
// basket can touch it.
import storage
import worker
import ./album { Album, Event }
import ./basket { Basket }
import ./joins { Join }
import ./mending { Mending }
import ./pattern { Pattern }

const saved_key = "album"

live saved = storage.slot(saved_key, Album {}, from_text: album.read)

pub live kept = @saved.value

// The cuts that this tab has worked on or removed since its saves began to fail.
var unsaved = Set<Pattern>()

pub fn catch_up() { @saved.read_again() }

// The event is added to the newest album, so a tab that has missed a save undoes nothing.
pub fn note(pattern: Pattern, mending: Mending, event: Event) {
  save(if event.is_work() { pattern } else { none }, it => it.note(pattern, mending, event))
}

pub fn remove(pattern: Pattern) { save(pattern, it => it.remove(pattern)) }

pub fn put_back(pattern: Pattern, joins: [Join]) {
  save(pattern, it => it.put_back(pattern, joins))
}

fn save(worked_on: Pattern?, make_change: pure fn(edit Album)) {
  if not @saved.has_failed { @unsaved.clear() }
  @saved.change(make_change)
  if not @saved.has_failed { return }
  if worked_on is some(pattern) { @unsaved.add(pattern) }
  save_merged()
}

// Once a save has failed, the slot refuses to save over another tab's. The basket may be saving
// again by then, and its words mustn't outlast the help mark that goes with them.
fn save_merged() {
  theirs = album.read(Storage.get(:local, saved_key) else return) else return
  @saved.set(@kept.merged_with(theirs, @unsaved))
}

type NothingNew {}

// Looking at a cut seldom changes the album, and a needless save could cross another tab's.
pub fn look_at(pattern: Pattern, mending: Mending, work: Basket = Basket {}) {
  @saved.change(it => {
    before = copy it
    it.take_in(work)
    it.note(pattern, mending, :opened)
    if it == before { fail NothingNew {} }
  }) catch _ {}
}

live next_unchecked = @kept.outcomes.last_where(it => not it.unchecked.is_empty())?.pattern

// A full basket's cuts take many seconds to make, so that's done in a worker, the newest first.
task check_older_work {
  restart on @next_unchecked

  pattern = @next_unchecked else return

  // A hidden tab gets no frames, which leaves the saving to the one that's in use.
  _ = await Window.next_frame()
  cut = (await worker.run(() => pattern.cut())) else pattern.cut()
  look_at(pattern, Mending(cut))
}

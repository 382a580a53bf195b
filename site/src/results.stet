// The album, as the browser keeps it. It has a key of its own, so that nothing that happens to the
// basket can touch it.
import storage
import ./album { Album, Event }
import ./mending { Mending }
import ./pattern { Pattern }

const saved_key = "album"

live saved = storage.slot(saved_key, Album {}, from_text: album.read)

pub live kept = @saved.value

pub fn catch_up() { @saved.read_again() }

// The event is added to the newest album, so a tab that has missed a save undoes nothing.
pub fn note(pattern: Pattern, mending: Mending, event: Event) {
  @saved.change(it => it.note(pattern, mending, event))
}

type NothingNew {}

// Looking at a cut seldom changes the album, and a needless save could cross another tab's.
pub fn look_at(pattern: Pattern, mending: Mending) {
  @saved.change(it => {
    before = copy it
    it.note(pattern, mending, :opened)
    if it == before { fail NothingNew {} }
  }) catch _ {}
}

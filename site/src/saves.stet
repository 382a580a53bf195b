// The album and the basket, as the browser keeps them. Each has a key of its own, so that nothing
// that happens to the basket can touch the album.
import storage
import ./album { Album, Event }
import ./album_text
import ./basket { Basket }
import ./joins { Join }
import ./mending { Mending }
import ./pattern { Pattern }
import ./workbox { Saved, Workbox }

pub const album_key = "album"
pub const basket_key = "basket"

live album_slot = storage.slot(album_key, Album {}, from_text: album_text.read)
live basket_slot = storage.slot(basket_key, Basket {}, from_text: basket.read)

var box = Workbox(Saved { album: @album_slot.value, basket: @basket_slot.value })

pub live kept = @box.album
pub live work = @box.basket()

// A save replaces all that's there, so call this before any change. It returns whether another tab
// has changed the basket.
pub fn catch_up() -> Bool {
  before = copy @work
  @box.follow(Saved { album: read_album(), basket: read_basket() })
  @work != before
}

// A slot whose save has failed holds on to that value, and no longer reads the browser's.
fn read_album() -> Album {
  if @album_slot.has_failed {
    text = text_of(album_key) else return Album {}
    return album_text.read(text) else Album {}
  }

  @album_slot.read_again()
  @album_slot.value
}

fn read_basket() -> Basket {
  if @basket_slot.has_failed {
    text = text_of(basket_key) else return Basket {}
    return basket.read(text) else Basket {}
  }

  @basket_slot.read_again()
  @basket_slot.value
}

fn text_of(key: Str) -> Text? { Storage.get(:local, key) }

pub fn was_damaged() -> Bool {
  @kept.was_damaged or (text_of(basket_key) is some(text) and basket.is_damaged(text))
}

pub fn note(pattern: Pattern, mending: Mending, event: Event) {
  @box.note(pattern, mending, event)
  save()
}

pub fn remove(pattern: Pattern) -> Size {
  place = @box.remove(pattern)
  save()
  place
}

pub fn put_back(pattern: Pattern, joins: [Join], place: Size) {
  @box.put_back(pattern, joins, place)
  save()
}

// Looking at a cut seldom changes the album, and a needless save could cross another tab's.
pub fn look_at(pattern: Pattern, mending: Mending) {
  if @box.look_at(pattern, mending) { save() }
}

// Saves what there was no room for before, if there's any.
pub fn try_again() {
  if @album_slot.has_failed or @basket_slot.has_failed { save() }
}

fn save() {
  var saving = @box
  saving.save(it => write_album(it), it => write_basket(it))
  @box = saving

  // The words that failed may have given way to another tab's, and then the notice has to go.
  if @basket_slot.has_failed and @work == @box.saved.basket { @basket_slot.set(@work) }
}

fn write_album(value: Album) -> Bool {
  @album_slot.set(value)
  not @album_slot.has_failed
}

fn write_basket(value: Basket) -> Bool {
  @basket_slot.set(value)
  not @basket_slot.has_failed
}

// The album and the basket, as the browser keeps them. Each has a key of its own, so that nothing
// that happens to the basket can touch the album.
import json { Json }
import storage
import widgets/toasts
import ./album { Album, Event }
import ./album_text
import ./basket { Basket }
import ./joins { Join }
import ./mending { Mending }
import ./pattern { Pattern }
import ./workbox { Saved, Workbox }

pub const album_key = "album"
pub const basket_key = "basket"

live album_slot = storage.slot(album_key, Album {}, from_text: album_text.read)
live basket_slot = storage.slot(basket_key, Basket {}, from_text: basket.read)

var box = Workbox(Saved { album: @album_slot.value, basket: @basket_slot.value })

// They have all of this tab's work, saved or not.
pub live album = @box.album
pub live basket = @box.basket()

// A save replaces all that's there, so call this before any change. It returns whether another tab
// has changed the basket.
pub fn read_again() -> Bool {
  before = copy @basket
  @box.follow(Saved {
    album: read(@album_slot, album_key, album_text.read) else Album {},
    basket: read(@basket_slot, basket_key, basket.read) else Basket {},
  })

  @basket != before
}

// A slot whose save has failed holds on to that value, and no longer reads the browser's.
fn read<T: Json + Copy + Owned>(slot: storage.slot<T>, key: Str, parse: fn(Str) -> T?) -> T? {
  if slot.has_failed { return parse(try text_of(key)) }
  slot.read_again()
  slot.found
}

fn text_of(key: Str) -> Text? { Storage.get(:local, key) }

// A save writes back only what could be read, so the warning ends with the next one.
task warn_of_damage {
  if @album.was_damaged or (text_of(basket_key) is some(text) and basket.is_damaged(text)) {
    toasts.show("Some saved work couldn't be read.", kind: :warning)
  }
}

pub fn note(pattern: Pattern, mending: Mending, event: Event) {
  @box.note(pattern, mending, event)
  save()
}

pub fn remove(pattern: Pattern) -> Size {
  place = @box.remove(pattern)
  save()
  place
}

pub fn put_back(pattern: Pattern, joins: [Join], place: Size) {
  @box.put_back(pattern, joins, place)
  save()
}

// Looking at a cut seldom changes the album, and a needless save could cross another tab's.
pub fn look_at(pattern: Pattern, mending: Mending) {
  if @box.look_at(pattern, mending) { save() }
}

// Saves what there was no room for before, if there's any.
pub fn try_again() {
  if @album_slot.has_failed or @basket_slot.has_failed { save() }
}

fn save() {
  var saving = @box
  saving.save(it => write(@album_slot, it), it => write(@basket_slot, it))
  @box = saving

  // The words that failed may have given way to another tab's, and then the notice has to go.
  if @basket_slot.has_failed and @basket == @box.saved.basket { @basket_slot.set(@basket) }
}

fn write<T: Json + Copy + Owned>(slot: storage.slot<T>, value: T) -> Bool {
  slot.set(value)
  not slot.has_failed
}

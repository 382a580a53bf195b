// The page's address, which says which cut to show.
import router
import widgets/toasts
import ./dates
import ./pattern { Length, Pattern, seed_count }
import ./saves

// The cut for an address that doesn't name one.
var home = if saves.basket.has_practiced { dates.todays_cut() } else { Pattern.practice }
live named = Pattern.from_code(router.query("cut") else "")

pub live wanted = @named else @home

// A cut that's already showing may not be in the address yet.
pub fn go_to(next: Pattern) {
  if next != @named { router.push("?cut={next.code()}") }
}

pub fn go_to_random_cut(length: Length) { go_to(:numbered(length, Random.below(seed_count))) }

task warn_of_bad_link {
  restart on router.url

  if @named is none and router.query("cut") is not none {
    toasts.show("That link doesn't name a cut, so here is another.", kind: :warning)
  }
}

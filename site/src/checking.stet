// Checking the album against the cuts themselves, which is how older work gets its bests.
import worker
import ./follow
import ./game
import ./mending { Mending }
import ./saves

// Takes in any older work, and checks the best of the cut that's on the patch. Call it before the
// album is shown or relied on. A move on the patch needn't, since `end_move` checks that cut.
pub fn check_album() { saves.look_at(game.pattern, game.mending) }

live next_unchecked = saves.album.outcomes.last_where(it => not it.unchecked.is_empty())?.pattern

// A full basket's cuts take many seconds to make, so that's done in a worker, the newest first.
task check_older_work {
  restart on @next_unchecked

  older = @next_unchecked else return

  // A hidden tab gets no frames, which leaves the saving to the one that's in use.
  _ = await Window.next_frame()
  cut = (await worker.run(() => older.cut())) else older.cut()
  follow.other_tabs()
  saves.look_at(older, Mending(cut))
}

// The panel with the streak and the cuts that have been played.
import icons { Icon }
import widgets/dialog
import ./address
import ./badge { Badge }
import ./calendar { Calendar }
import ./checking
import ./dates
import ./entry { Entry }
import ./follow
import ./moves
import ./pattern { Pattern }
import ./saves
import ./streak

const list_id: HtmlName = "numbered-cuts"
const close_id: HtmlName = "close-my-cuts"

fn remove_id(pattern: Pattern) -> HtmlName { "remove-{pattern.code()}" }

// Call this before the panel opens.
pub fn bring_up_to_date() {
  follow.other_tabs()
  checking.check_album()
}

pub view MyCuts(on.close) {
  var today = dates.today()

  live entries = entry.entries_of(saves.album, saves.basket)
  live listed = entry.numbered(@entries)
  live days = saves.album.counted_days()

  task follow_the_date {
    loop {
      await sleep(10s)
      @today = dates.today()
    }
  }

  fn choose(chosen: Pattern) {
    address.go_to(chosen)
    on.close()
  }

  fn remove(chosen: Pattern) {
    shown = @listed.map(each => each.pattern)
    moves.remove(chosen)
    nearest = entry.nearest_to(chosen, shown, @listed.map(each => each.pattern))
      else return Window.focus(close_id)

    // A row that has been scrolled far away isn't drawn.
    Window.reveal_row(list_id, nearest.code())
    Window.focus(remove_id(nearest))
  }

  <dialog.Dialog class="my-cuts" aria-labelledby="my-cuts-title" on.close={on.close()}>
    <header class="knitted">
      <h2 id="my-cuts-title">"My cuts"</h2>
      <dl class="streaks">
        <div><dt>"Streak"</dt><dd>"{streak.current(@days, @today.day_number())}"</dd></div>
        <div><dt>"Longest"</dt><dd>"{streak.longest(@days)}"</dd></div>
      </dl>
      <button id={close_id} class="ghost icon" aria-label="Close" on.click={on.close()}>
        <Icon name={icons.x}/>
      </button>
    </header>
    <div class="swatches">
      <Calendar today={@today} entries={@entries} on.choose={choose(value)}/>
      <NumberedCuts entries={@listed} on.choose={choose(value)} on.remove={remove(value)}/>
    </div>
  </dialog.Dialog>
}

view NumberedCuts(entries: List<Entry>, on.choose: Pattern, on.remove: Pattern) {
  <section class="numbered" aria-labelledby="numbered-title">
    <h3 id="numbered-title">"Numbered cuts"</h3>
    if entries.is_empty() {
      <p class="muted">"None yet. Choose a nick, a gash or a rent from New cut, and sew a word."</p>
    }
    <ul id={list_id}>
      for each in entries key each.pattern.code() row_height 56 {
        <li>
          <button class="plain knitted mark-{each.mark().name}" on.click={on.choose(each.pattern)}>
            <Badge mark={each.mark()}/>
            <b>{each.pattern.title()}</b>
            " "
            <small>{each.summary()}</small>
          </button>
          // The focus moves on to the next of these, so a held key would empty the list.
          <button
            id={remove_id(each.pattern)}
            class="ghost icon"
            aria-label="Remove {each.pattern.title()}"
            on.click={on.remove(each.pattern)}
            on.keydown.enter={if event.repeat { event.prevent_default() }}
          >
            <Icon name={icons.trash_2}/>
          </button>
        </li>
      }
    </ul>
  </section>
}

// The buttons for choosing a cut, looking back at others, starting it over and getting help.
import icons { Icon }
import widgets/menus
import ./address
import ./dates
import ./game
import ./help { Help }
import ./moves
import ./my_cuts { MyCuts }
import ./pattern { Length }

pub view Toolbar() {
  var shows_my_cuts = false
  var shows_help = false

  <nav aria-label="Cuts">
    <menus.Menu aria-label="New cut">
      view label() {
        <Icon name={icons.plus}/>
        <span class="wide-only">"New cut"</span>
      }
      <menus.MenuItem on.click={address.go_to(dates.todays_cut())}>"Today's cut"</menus.MenuItem>
      <menus.MenuItem on.click={address.go_to(dates.yesterdays_cut())}>
        "Yesterday's cut"
      </menus.MenuItem>
      for length in Length.all {
        <menus.MenuItem on.click={address.go_to_random_cut(length)}>
          "{length.label}, {length.rows} rows"
        </menus.MenuItem>
      }
      <menus.MenuItem on.click={address.go_to(:practice)}>"The practice patch"</menus.MenuItem>
    </menus.Menu>
    <button
      class="ghost"
      aria-label="My cuts"
      on.click={
        my_cuts.bring_up_to_date()
        @shows_my_cuts = true
      }
    >
      <Icon name={icons.calendar_heart}/>
      <span class="wide-only">"My cuts"</span>
    </button>
    <button
      class="ghost icon"
      aria-label="Start over"
      data-tip="Start over"
      disabled={game.mending.joins.is_empty()}
      on.click={moves.start_over()}
    >
      <Icon name={icons.rotate_ccw}/>
    </button>
    <button
      class="ghost icon"
      aria-label="How to play"
      data-tip="How to play"
      on.click={@shows_help = true}
    >
      <Icon name={icons.circle_question_mark}/>
    </button>
    if @shows_my_cuts { <MyCuts on.close={@shows_my_cuts = false}/> }
    if @shows_help { <Help on.close={@shows_help = false}/> }
  </nav>
}

// The buttons for choosing a cut, and for starting one over.
import icons { Icon }
import widgets/menus
import ./game
import ./pattern { Length }

pub view Toolbar() {
  <nav aria-label="Cuts">
    <menus.Menu aria-label="New cut">
      view label() {
        <Icon name={icons.scissors}/>
        <span class="wide-only">"New cut"</span>
      }
      <menus.MenuItem on.click={game.go_to(game.todays_cut())}>"Today's cut"</menus.MenuItem>
      for length in Length.all {
        <menus.MenuItem on.click={game.go_to(game.random_cut(length))}>
          "{length.label}, {length.rows} rows"
        </menus.MenuItem>
      }
      <menus.MenuItem on.click={game.go_to(:practice)}>"The practice patch"</menus.MenuItem>
    </menus.Menu>
    <button
      class="ghost icon"
      aria-label="Start over"
      data-tip="Start over"
      disabled={game.mending.joins.is_empty()}
      on.click={game.start_over()}
    >
      <Icon name={icons.rotate_ccw}/>
    </button>
  </nav>
}

// What's offered once the cut is closed.
import browser
import icons { Icon }
import widgets/toasts
import ./address
import ./advice
import ./dates
import ./follow
import ./game
import ./moves
import ./needle { HintButton }
import ./tally { Spelling }

pub view NextSteps() {
  <div class="next-steps">
    if not game.is_finest { <HintButton/> }
    <button on.click={await share()}><Icon name={icons.share_2}/>"Share"</button>
    if game.pattern == :practice {
      <button class="primary" on.click={address.go_to(dates.todays_cut())}>
        "Mend today's cut"
      </button>
    } else {
      <button class="primary" on.click={address.go_to_random_cut(game.pattern.length())}>
        "Another cut"
      </button>
    }
  </div>
}

// This is folded away, since some players would rather go on looking.
pub view FinestWords() {
  <details class="finest" on.toggle={moves.take_help()}>
    <summary>"Show the finest scar"</summary>
    <ul>
      for join in game.mending.cut.finest key join.left { <li><Spelling join={join}/></li> }
    </ul>
  </details>
}

fn share() {
  link = "{window.location.origin}{window.location.pathname}?cut={game.pattern.code()}"

  // The scar is the one that was showing, but another tab may have a newer best.
  shown = copy game.mending
  follow.other_tabs()
  text = advice.summary(game.pattern.title(), shown, game.best?.is_helped == true, link)
  if await Clipboard.write(text) {
    toasts.show("Your scar and a link to this cut are copied.", kind: :success)
  } else {
    toasts.show("This browser wouldn't copy it. The link is {link}", kind: :error, duration: 0s)
  }
}

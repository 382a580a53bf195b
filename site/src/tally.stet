// The size of the scar so far, and the words that made it.
import icons { Icon }
import ./advice
import ./game
import ./joins { Join, count_letters }
import ./moves

pub view Score() {
  <div class="figures">
    <dl class="score">
      <div><dt>"Your scar"</dt><dd class="yours">"{game.mending.scar()}"</dd></div>
      <div><dt>"Finest"</dt><dd>"{count_letters(game.mending.cut.finest)}"</dd></div>
      <div><dt>"Loose halves"</dt><dd>"{game.mending.loose_halves().size}"</dd></div>
    </dl>
    if game.best is some(best) {
      <div class="best">
        <dl>
          <dt>"Your best"</dt>
          <dd>
            "{best.letters()}" if best.is_helped { <small>" with help"</small> }
          </dd>
        </dl>
        if best.joins != game.mending.joins {
          <button class="small" on.click={moves.go_back_to_best()}>"Back to my best"</button>
        }
      </div>
    }
  </div>
}

pub view SewnWords() {
  <section class="sewn" tabindex="-1">
    <h2>"Sewn words"</h2>
    if game.mending.joins.is_empty() {
      <p class="muted">"None yet. Each word that you make goes here."</p>
    }
    <ul>
      for join in game.mending.joins key join.left {
        <li>
          <Spelling join={join}/>
          <span class="cost">"+{join.letters.size}"</span>
          <button
            class="ghost icon small"
            aria-label="Unpick {advice.sewn_name_of(game.mending, join)}"
            on.click={moves.unpick(join)}
          >
            <Icon name={icons.scissors}/>
          </button>
        </li>
      }
    </ul>
  </section>
}

// A word, with its added letters marked.
pub view Spelling(join: Join) {
  <span class="spelling">
    {game.mending.cut.rows[join.left].beginning}
    if not join.letters.is_empty() { <mark>{join.letters}</mark> }
    {game.mending.cut.rows[join.right].ending}
  </span>
}

// The page as a whole.
import widgets/toasts
import widgets/tooltips
import ./ending { FinestWords, NextSteps }
import ./game
import ./help { Legend }
import ./keypad { Keypad }
import ./needle { HintButton, Needle }
import ./patch { Patch }
import ./presses
import ./tally { Score, SewnWords }
import ./toolbar { Toolbar }

view Page() {
  <presses.Main class="dark" tabindex="-1" on.keydown={needle.press(event)}>
    <header>
      <h1>"Words Knit the Cut"</h1>
      <p class="pattern">{game.pattern.title()}</p>
    </header>
    <Toolbar/>
    <Score/>
    <div class="stage"><Patch key={game.pattern.code()}/></div>
    <div class="bench">
      <p role="status" class="message {game.message.tone.name}">{game.message.text}</p>
      if game.held is some(pair) {
        <Needle pair={pair}/>
      } else if game.is_closed {
        <NextSteps/>
      } else {
        <HintButton/>
      }
      if keypad.is_wanted and not game.is_closed { <Keypad/> }
    </div>
    <aside>
      <SewnWords/>
      // The key folds it again for another cut, whose words would otherwise show unasked.
      if game.is_closed and not game.is_finest { <FinestWords key={game.pattern.code()}/> }
      if not game.is_closed { <Legend/> }
    </aside>
    <toasts.ToastList/>
    <tooltips.Tooltips/>
  </presses.Main>
}

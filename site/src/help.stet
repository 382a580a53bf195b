// How to play.
import widgets/dialog
import widgets/shortcuts
import ./cut
import ./lexicon
import ./needle

pub view Legend() {
  <ul class="legend">
    <li><b class="broken">"Gold"</b> " halves are broken. Join each one once."</li>
    <li><b class="whole">"Gray"</b> " ones are still words. Join or leave them."</li>
    <li><b class="stranded">"Pink"</b> " ones are those that nothing can reach."</li>
    <li><b class="strand">"Strands"</b> " link halves that can still be joined."</li>
    <li><b class="added">"Pale"</b> " letters are your scar. Fewer is finer."</li>
  </ul>
}

pub view Help(on.close) {
  live word_count = lexicon.everyday_words.size + lexicon.other_words.size

  <dialog.Dialog class="help" aria-labelledby="help-title" on.close={on.close()}>
    <h2 id="help-title" tabindex="-1" autofocus>"How to mend a cut"</h2>
    <p>
      "Pick a beginning on the left and an ending on the right, up to {cut.reach} rows apart. "
      "Click them, or drag an edge until they line up. Then type the letters that make them a word."
    </p>
    <p class="example"><span class="spelling">"thr" <mark>"e"</mark> "ad"</span></p>
    <Legend/>
    <p>
      "Bridges never cross, so each join takes some strands away. Click a sewn word to unpick it. "
      "The cut closes when no gold half is loose, and every cut can be closed."
    </p>
    <p>
      "Any of {@word_count.with_commas()} words will do, of up to nine letters. "
      "Some halves meet with no letters at all."
    </p>
    <shortcuts.Sheet class="wide-only" commands={needle.commands}/>
    <footer><button class="primary" on.click={on.close()}>"Back to the patch"</button></footer>
  </dialog.Dialog>
}

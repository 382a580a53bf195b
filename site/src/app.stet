import ./lexicon

view Page() {
  <main class="flow narrow">
    <h1>"Words Knit the Cut"</h1>
    <p>"{lexicon.words.size.with_commas()} words to knit with"</p>
  </main>
}

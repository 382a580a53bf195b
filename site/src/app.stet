import ./mending { Mending }
import ./patch { Patch }
import ./pattern { Pattern }

var mending = Mending(Pattern.practice.cut())

view Page() {
  <main class="dark">
    <h1>"Words Knit the Cut"</h1>
    <Patch mending={@mending}/>
  </main>
}

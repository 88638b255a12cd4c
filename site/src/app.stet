// Traces a laboratory reading back to a reference standard, as things stood that day.
import site
import widgets/tooltips
import ./places
import ./views/drifts { DriftScreen }
import ./views/readings { ReadingsScreen }
import ./views/top_bar { TopBar }

const config = site.Config { base: "./" }

view Page() {
  <div class="shell">
    <TopBar/>
    if places.screen == :drift { <DriftScreen/> } else { <ReadingsScreen/> }
    <tooltips.Tooltips/>
  </div>
}

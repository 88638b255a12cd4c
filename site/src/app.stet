// Traces a laboratory reading back to a reference standard, as things stood that day.
import site
import widgets/toasts
import widgets/tooltips
import ./places
import ./views/drifts { DriftScreen }
import ./views/forms { OpenForm }
import ./views/instruments { InstrumentsScreen }
import ./views/readings { ReadingsScreen }
import ./views/top_bar { TopBar }

const config = site.Config { base: "./" }

view Page() {
  <div class="shell">
    <TopBar/>
    match places.screen {
      :readings => <ReadingsScreen/>
      :instruments => <InstrumentsScreen/>
      :drift => <DriftScreen/>
    }
    <OpenForm/>
    <toasts.ToastList/>
    <tooltips.Tooltips/>
  </div>
}

import icons { Icon }
import site
import widgets/tooltips
import ./places
import ./views/readings { ReadingsScreen }

const config = site.Config { base: "./" }

view Page() {
  <div class="shell">
    <header>
      <a class="brand" href={places.of_screen(:readings)}>
        <Icon name={icons.gauge}/>"Calibrated Against What"
      </a>
    </header>
    <ReadingsScreen/>
    <tooltips.Tooltips/>
  </div>
}

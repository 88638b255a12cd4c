// The bar along the top of every screen.
import icons { Icon }
import ../places { Screen }

pub view TopBar() {
  <header>
    <a class="brand" href={places.of_screen(:readings)}>
      <Icon name={icons.gauge}/><span>"Calibrated Against What"</span>
    </a>
    <nav>
      <NavLink screen={:readings}><Icon name={icons.activity}/></NavLink>
      <NavLink screen={:instruments}><Icon name={icons.chart_gantt}/></NavLink>
      <NavLink screen={:drift}><Icon name={icons.trending_up}/></NavLink>
    </nav>
  </header>
}

view NavLink(screen: Screen, children: view()) {
  <a href={places.of_screen(screen)} aria-current={if places.screen == screen { "page" }}>
    children()
    {screen.label}
  </a>
}

// The bar along the top of every screen.
import icons { Icon }
import widgets/menus { Menu, MenuItem }
import ../editor
import ../logbook
import ../places { Screen }
import ../today
import ./backups { BackupDialog }

pub view TopBar() {
  <header>
    <a class="brand" href={places.of_screen(:readings)}>
      <Icon name={icons.gauge}/><span>"Calibrated Against What"</span>
    </a>
    <nav>
      <NavLink screen={:readings}><Icon name={icons.activity}/></NavLink>
      <NavLink screen={:instruments}><Icon name={icons.chart_gantt}/></NavLink>
      <NavLink screen={:drift}><Icon name={icons.trending_up}/></NavLink>
    </nav>
    <div class="row">
      <button
        class="ghost icon"
        aria-label="Undo"
        data-tip="Undo"
        disabled={not logbook.can_undo}
        on.click={logbook.step_back()}
      >
        <Icon name={icons.undo_2}/>
      </button>
      <button
        class="ghost icon"
        aria-label="Redo"
        data-tip="Redo"
        disabled={not logbook.can_redo}
        on.click={logbook.step_forward()}
      >
        <Icon name={icons.redo_2}/>
      </button>
      <BackupButton/>
      <AddMenu/>
    </div>
  </header>
}

view NavLink(screen: Screen, children: view()) {
  <a href={places.of_screen(screen)} aria-current={if places.screen == screen { "page" }}>
    children()
    {screen.label}
  </a>
}

view BackupButton() {
  var is_open = false

  <button class="ghost" aria-label="Records" on.click={@is_open = true}>
    <Icon name={icons.archive}/><span class="wide-only">"Records"</span>
  </button>
  if @is_open { <BackupDialog on.close={@is_open = false}/> }
}

view AddMenu() {
  is_bare = logbook.lab.instruments.is_empty()

  <Menu class="primary">
    view label() { <Icon name={icons.plus}/> "Add" }
    <MenuItem disabled={is_bare} on.click={editor.add_reading(none)}>"A reading"</MenuItem>
    <MenuItem disabled={is_bare} on.click={editor.add_check(none, today.date)}>"A check"</MenuItem>
    <MenuItem disabled={is_bare} on.click={editor.add_drift(none)}>"A finding of drift"</MenuItem>
    <MenuItem on.click={editor.add_instrument()}>"An instrument"</MenuItem>
  </Menu>
}

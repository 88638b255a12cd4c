// Traces a laboratory reading back to a reference standard, as things stood that day.
import router
import site
import widgets/dialog
import widgets/shortcuts
import widgets/toasts
import widgets/tooltips
import ./editor
import ./logbook
import ./places
import ./views/backups { UnsavedNotice }
import ./views/drifts { DriftScreen }
import ./views/forms { OpenForm }
import ./views/import_dialog { ImportDialog }
import ./views/instruments { InstrumentsScreen }
import ./views/readings { ReadingsScreen }
import ./views/top_bar { TopBar }
import ./views/welcome { ExampleNotice }

const config = site.Config { base: "./" }

type Shortcut = undo | redo

live commands = [
  shortcuts.Command { id: Shortcut.undo, label: "Undo", keys: "mod+z" },
  shortcuts.Command { id: Shortcut.redo, label: "Redo", keys: "mod+shift+z" },
]

view Page() {
  var listener = shortcuts.Listener()

  // This has the browser ask before a reload or a closed tab loses anything.
  live leaving = router.hold_before_leaving(
    logbook.is_unsaved or editor.open_form is not none,
    "Leave without saving?",
  )

  // It also holds up links and Back, but nothing is lost by going to another screen.
  task let_through {
    run while @leaving.is_held

    @leaving.go_on()
  }

  fn press(key: KeyEvent) {
    shortcut = @listener.press(key, @commands) else return
    match shortcut {
      :undo => logbook.step_back()
      :redo => logbook.step_forward()
    }
  }

  <title>"{places.screen.label} · Calibrated Against What"</title>
  <div class="shell" on.keydown={press(event)}>
    <TopBar/>
    <main>
      <UnsavedNotice/>
      <ExampleNotice/>
      match places.screen {
        :readings => <ReadingsScreen/>
        :instruments => <InstrumentsScreen/>
        :drift => <DriftScreen/>
      }
    </main>
    <OpenForm/>
    <ImportDialog/>
    <dialog.ConfirmDialog/>
    <toasts.ToastList/>
    <tooltips.Tooltips/>
  </div>
}

// The frame of the page, and which screen is in it.
import icons { Icon }
import widgets/dialog
import widgets/shortcuts
import widgets/toasts
import widgets/tooltips
import ./rules/changes
import ./rules/kitchen { Kitchen }
import ./rules/logbooks
import ./rules/report
import ./rules/settling
import ./state
import ./views/backup { Welcome }
import ./views/booking { BookingDialog }
import ./views/checklists { Checklists }
import ./views/kitchen_screen { KitchenScreen }
import ./views/tonight { Tonight }
import ./views/manager { Manager }
import ./views/schedule { Week }
import ./views/sharing { DeepCleans }

// Only settling may keep a checklist or reopen one, and the same goes for a shift's deep cleans.
claim never uses Kitchen.finish except [settling.settle]
claim never uses Kitchen.lock_deep_cleans except [settling.settle, settling.lock_as_before]

// Only `changes.restored` puts together the steps of Undo and Redo.
claim never uses Kitchen.keep_finished except [changes.restored]
claim never uses logbooks.keep_begun except [changes.restored]

table Screen | label: Str {
  tonight    | "Tonight"
  checklists | "Checklists"
  week       | "Week"
  deep       | "Deep cleans"
  kitchen    | "Kitchen"
  manager    | "Manager"
}

type Shortcut = undo | redo

const commands = [
  shortcuts.Command { id: Shortcut.undo, label: "Undo", keys: "mod+z" },
  shortcuts.Command { id: Shortcut.redo, label: "Redo", keys: "mod+shift+z" },
]

// The screen is in the query string, so that any static host can serve every address.
view Page(screen: Screen = :tonight) at "/" {
  var listener = shortcuts.Listener()

  <title>"{screen.label} · Who Cleans What Tonight"</title>
  <div
    class="shell"
    on.keydown={match @listener.press(event, commands) else return {
      :undo => state.step_back()
      :redo => state.step_forward()
    }}
  >
    <Bar current={screen}/>
    <main class="flow">
      <Welcome is_first_screen={screen == :tonight}/>
      match screen {
        :tonight => <Tonight/>
        :checklists => <Checklists/>
        :week => <Week/>
        :deep => <DeepCleans/>
        :kitchen => <KitchenScreen/>
        :manager => <Manager/>
      }
    </main>
    <BookingDialog/>
    <dialog.ConfirmDialog/>
    <toasts.ToastList/>
    <tooltips.Tooltips/>
  </div>
}

view Bar(current: Screen) {
  live problems = report.alarm_count(state.week, state.findings)

  <header>
    <a class="brand" href="?" aria-label="Who Cleans What Tonight">
      <Icon name={icons.bubbles}/><span>"Who Cleans What Tonight"</span>
    </a>
    <nav>
      for screen in Screen.all {
        <a href="?screen={screen.name}" aria-current={if screen == current { "page" }}>
          <ScreenIcon screen={screen}/>
          {screen.label}
          if screen == :manager and @problems > 0 { <span class="count">"{@problems}"</span> }
        </a>
      }
    </nav>
    <div class="row history">
      <button
        class="ghost icon"
        aria-label="Undo"
        data-tip="Undo"
        disabled={not state.can_undo}
        on.click={state.step_back()}
      >
        <Icon name={icons.undo_2}/>
      </button>
      <button
        class="ghost icon"
        aria-label="Redo"
        data-tip="Redo"
        disabled={not state.can_redo}
        on.click={state.step_forward()}
      >
        <Icon name={icons.redo_2}/>
      </button>
    </div>
  </header>
}

view ScreenIcon(screen: Screen) {
  match screen {
    :tonight => <Icon name={icons.moon}/>
    :checklists => <Icon name={icons.list_checks}/>
    :week => <Icon name={icons.calendar_days}/>
    :deep => <Icon name={icons.sparkles}/>
    :kitchen => <Icon name={icons.list_tree}/>
    :manager => <Icon name={icons.clipboard_list}/>
  }
}

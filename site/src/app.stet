import icons { Icon }
import widgets/menus
import widgets/shortcuts
import widgets/toasts
import widgets/tooltips
import ./commands { commands, other_keys, run_command }
import ./download { download_scene }
import ./drawing/drawing { Drawing }
import ./drawing/examples { Example }
import ./hand
import ./studio
import ./toolbox { Toolbox }
import ./viewer { Viewer }
import ./workshop { GlassChoices, Totals, TubeList }

view Page() {
  var listener = shortcuts.Listener()

  <div
    class="app dark"
    on.keydown={
      if @listener.press(event, commands + other_keys) is some(chosen) { run_command(chosen) }
    }
    on.keyup={if not event.shift { hand.end_straight(event.time_stamp) }}
  >
    <Header/>
    <main>
      <Viewer/>
      <aside>
        <Toolbox/>
        <GlassChoices/>
        <Totals/>
      </aside>
      <TubeList/>
    </main>
    <toasts.ToastList/>
    <tooltips.Tooltips/>
  </div>
}

view Header() {
  <header>
    <h1>"Bend It in " <em>"Neon"</em></h1>
    <p class="muted tagline">"Write on the wall, and it's bent in glass."</p>
    <div class="actions">
      if studio.can_bring_back {
        <button class="bring-back" on.click={hand.bring_back()}>"Bring back my sign"</button>
      }
      <IconButton label="Undo" disabled={not studio.can_undo} on.click={hand.undo()}>
        <Icon name={icons.undo_2}/>
      </IconButton>
      <IconButton label="Redo" disabled={not studio.can_redo} on.click={hand.redo()}>
        <Icon name={icons.redo_2}/>
      </IconButton>
      <IconButton label="Download" on.click={download_scene()}>
        <Icon name={icons.download}/>
      </IconButton>
      <ShortcutList/>
      <ExampleMenu/>
      <button
        class="primary"
        disabled={studio.drawing.shapes.is_empty()}
        on.click={hand.start_from(Drawing {})}
      >
        "Clear the wall"
      </button>
    </div>
  </header>
}

view IconButton(label: Str, children: view(), ...button) {
  <button class="ghost icon" aria-label={label} data-tip="{label}" ...>children()</button>
}

view ShortcutList() {
  <menus.Popover
    class="ghost icon wide-only"
    aria-label="Shortcuts"
    data-tip="Shortcuts"
    popup_label="Keyboard shortcuts"
  >
    view label() { <Icon name={icons.keyboard}/> }
    <shortcuts.Sheet commands={commands}/>
  </menus.Popover>
}

view ExampleMenu() {
  <menus.Menu class="ghost">
    view label() { "Examples" <Icon name={icons.chevron_down}/> }
    for example in Example.all {
      <menus.MenuItem on.click={hand.start_from(example.drawing())}>{example.label}</menus.MenuItem>
    }
  </menus.Menu>
}

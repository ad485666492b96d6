import browser
import icons { Icon }
import site
import uploads
import widgets/shortcuts { Command }
import widgets/tabs
import widgets/toasts
import widgets/tooltips
import ./settings { Settings }
import ./sheet/tools { Tool }
import ./state/studio
import ./state/work
import ./ui/cleaning { CleaningPanel, Repairs }
import ./ui/drawing { DrawingPanel }
import ./ui/exporting { ExportPanel }
import ./ui/fields { Refusals }
import ./ui/figures { Figures }
import ./ui/importing
import ./ui/marking { MotifAndRow }
import ./ui/paper { Paper }
import ./ui/player { Preview }
import ./ui/printout { PatternPreview, Sheets }
import ./ui/sewing { SewingPanel }
import ./ui/sizing { SizingPanel, WorkingArea }
import ./units { Units }

const config = site.Config { base: "./" }

table Stage | label: Str {
  draw      | "Draw"
  clean     | "Clean"
  size      | "Size"
  sew       | "Sew"
  finish    | "Export"
}

type Shortcut = undo | redo | pick_up(Tool)

var stage = Stage.draw
var keys = shortcuts.Listener()

// The drawing can only be changed while it's in sight.
live commands = if @stage is :draw { drawing_commands() } else { [] }

fn drawing_commands() -> List<Command<Shortcut>> {
  Tool.all.map(tool => Command { id: Shortcut.pick_up(tool), label: tool.label, keys: tool.key })
    + [
      Command { id: Shortcut.undo, label: "Undo", keys: "mod+z" },
      Command { id: Shortcut.redo, label: "Redo", keys: "mod+shift+z" },
    ]
}

fn press(event: KeyEvent) {
  shortcut = @keys.press(event, @commands) else return
  match shortcut {
    :undo => work.undo()
    :redo => work.redo()
    :pick_up(tool) => paper.pick_up(tool)
  }
}

// A field that's taken away while it has the focus, as when art is dropped, isn't told.
fn go_to(next: Stage) {
  fields.finish_typing()
  @stage = next
  player.show_all()
}

// On a phone, the buttons that lead on are below the picture that they change.
fn lead_on(next: Stage) {
  go_to(next)
  Window.scroll_to("top")
}

fn watch() {
  lead_on(:sew)
  player.play_from_start()
}

// Line art is taken at any stage, and shown on the sheet, where it can be undone.
fn receive(files: [File]) {
  importing.open_file(files.first() else return)
  go_to(:draw)
}

// A select counts as a text field, since typing picks from it, but nothing can be pasted into one.
fn paste(event: TextEvent) {
  is_in_list = browser.event_of(event.handle)?.target?.as<HTMLSelectElement>() is not none
  if (event.in_text_field and not is_in_list) or not event.files.is_empty() { return }
  if importing.paste_text(event.text) { go_to(:draw) }
}

view Page() {
  <uploads.DropZone
    class="app"
    on.files={receive(value)}
    on.paste={paste(event)}
    on.keydown={press(event)}
  >
    <header id="top">
      <h1><Icon name={icons.spool}/>"Onethread"</h1>
      <tabs.Tabs
        id="stages"
        aria-label="Stages"
        items={Stage.all}
        selected={@stage}
        on.select={go_to(value)}
      >
        view label(stage) { <b aria-hidden="true">"{Int(stage) + 1}"</b>{stage.label} }
      </tabs.Tabs>
      <UnitSwitch/>
    </header>
    <main>
      <Refusals/>
      <tabs.Panel id="stages" class="stage">
        <section class="work"><Figures/><Board/></section>
        <section class="panel"><Controls/></section>
      </tabs.Panel>
    </main>
    if @stage is :finish { <Sheets/> }
    <toasts.ToastList/>
    <tooltips.Tooltips/>
  </uploads.DropZone>
}

view Board() {
  match @stage {
    :draw => <Paper/>
    :clean => <Repairs/>
    :size => if studio.is_row { <MotifAndRow/> } else { <WorkingArea/> }
    :sew => <Preview/>
    :finish => <PatternPreview/>
  }
}

view Controls() {
  match @stage {
    :draw => <DrawingPanel on.watch={watch()}/>
    :clean => <CleaningPanel/>
    :size => <SizingPanel/>
    :sew => <SewingPanel/>
    :finish => <ExportPanel/>
  }
  if Stage.all.get(Int(@stage) + 1) is some(next) {
    <button class="next" on.click={lead_on(next)}>
      "Next: {next.label}"<Icon name={icons.arrow_right}/>
    </button>
  }
}

view UnitSwitch() {
  <div class="segmented" role="group" aria-label="Units">
    for units in Units.all {
      <button
        aria-label={units.label}
        aria-pressed={units == studio.units}
        on.click={studio.choose(Settings { ..studio.chosen, units })}
      >
        {units.symbol}
      </button>
    }
  </div>
}

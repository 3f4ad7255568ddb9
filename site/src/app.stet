import icons { Icon }
import widgets/dialog
import widgets/tooltips
import ./chart/chart { Chart }
import ./chart/overview { Overview }
import ./chart/scrubber { Scrubber }
import ./chart/toolbar { Toolbar }
import ./panels/details { Details }
import ./panels/help { Help }
import ./panels/lag_panel { LagPanel }
import ./panels/moment_table { MomentTable }
import ./panels/paste_dialog { PasteDialog }
import ./panels/ranking { Ranking }
import ./panels/totals { Totals }
import ./rules/day { Kind }
import ./samples/samples { Sample }
import ./state/focus
import ./state/shelf
import ./state/study

view Page() {
  <main on.keydown={help.press_key(event)}>
    <Masthead/>
    <div class="summary"><Totals/><Legend/></div>
    <Cautions/>
    <div class="with-sidebar">
      <Monitor/>
      <div class="sidebar"><Ranking/><Details/></div>
    </div>
    <div class="with-sidebar"><MomentTable key={focus.days_opened}/><LagPanel/></div>
    <PasteDialog/>
    <Help/>
    <dialog.ConfirmDialog/>
    <tooltips.Tooltips/>
  </main>
}

view Masthead() {
  <header class="masthead">
    <hgroup>
      <h1>"Sales Pitch Response Chart"</h1>
      <p>
        "Orders arrive minutes after the pitch. Shift them back, and see what really sold. "
        <button class="link" on.click={help.open()}>"How it works"</button>
      </p>
    </hgroup>
    <div class="row">
      <DayPicker/>
      <button class="primary" on.click={paste_dialog.open()}>
        <Icon name={icons.clipboard_paste}/>
        if shelf.has_lists { "Edit your day" } else { "Paste your day" }
      </button>
    </div>
  </header>
}

view DayPicker() {
  fn open(sample: Sample?) {
    if sample == shelf.sample { return }
    shelf.choose(sample)
    focus.start_over()
  }

  if shelf.sample is not none { <small class="muted">"Showing made-up data"</small> }
  <div class="segmented" role="group" aria-label="Day">
    for sample in Sample.all {
      <button aria-pressed={shelf.sample == sample} on.click={open(sample)}>{sample.title}</button>
    }
    if shelf.has_own {
      <button aria-pressed={shelf.sample is none} on.click={open(none)}>"Your day"</button>
    }
  </div>
}

view Cautions() {
  if study.cautions.is_empty() { return }
  <div class="cautions alert warning">
    <div>
      for caution in study.cautions { <p>{caution}</p> }
    </div>
  </div>
}

view Monitor() {
  <section class="monitor dark" aria-label="Chart">
    <Toolbar/>
    <Overview/>
    <Chart/>
    <Scrubber/>
  </section>
}

view Legend() {
  <ul class="legend">
    for kind in Kind.all { <li class="swatch kind-{kind.name}">{kind.label}</li> }
    <li class="swatch kind-background">"Background"</li>
  </ul>
}

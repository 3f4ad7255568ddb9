// Where a producer pastes her running order and her orders.
import router
import uploads
import extra/code_view { CodeField }
import widgets/dialog
import ../reading/paste { Reading }
import ../reading/row { Problem }
import ../samples/samples { Sample }
import ../state/focus
import ../state/shelf { Lists }

const problems_shown = 4

var is_open = false

// The draft outlasts the dialog, so a stray click outside it loses nothing.
var draft = shelf.own

// The lists that were last refused, and what was wrong with them.
var refused: Lists? = none
var faults = Reading {}

task guard_unsaved_lists {
  run while @draft != shelf.own or not shelf.is_saved

  await router.ask_before_leaving("Your lists aren't saved. Leave anyway?")
}

pub fn open() { @is_open = true }

fn submit() {
  reading = paste.parse(@draft.moments, @draft.orders)
  if reading.day is not none and reading.order_problems.is_empty() {
    chart_draft()
  } else {
    (@refused, @faults) = (@draft, reading)
  }
}

fn chart_draft() {
  shelf.replace_own(@draft)
  focus.start_over()
  clear_faults()
  @is_open = false
}

fn clear_faults() { (@refused, @faults) = (none, Reading {}) }

fn fill_in_example() {
  @draft = Lists { moments: Sample.late_night.moments(), orders: Sample.late_night.orders() }
  clear_faults()
}

action forget() {
  skip if running

  detail = "Both lists will be removed from this browser."
  if await dialog.confirm(
    "Forget your day?",
    detail: detail,
    accept: "Forget it",
    is_destructive: true,
  ) {
    @draft = Lists {}
    chart_draft()
  }
}

pub view PasteDialog() {
  if not @is_open { return }
  <dialog.Dialog class="paste" aria-label="Your day" on.close={@is_open = false}>
    <form on.submit={submit()}>
      <hgroup>
        <h2>"Chart your own day"</h2>
        <p>"Paste from a spreadsheet, or drop CSV files here. Nothing leaves this browser."</p>
      </hgroup>
      <div class="lists">
        <ListField
          label="Running order"
          example="14:00, Air fryer, demo, Chips\n14:06, Air fryer, price reveal\n14:07, Air fryer, countdown\n14:09, Air fryer, sold out\n14:10, Duvet, testimonial\n14:15, end"
          text={edit @draft.moments}
          problems={@faults.running_order_problems}
        >
          "Time, product, kind and an optional note. A kind is demo, testimonial, countdown, price reveal "
          "or talk, and lasts until the next moment, break or end. Add sold out and back in stock where they happened."
        </ListField>
        <ListField
          label="Orders"
          example="14:03:12, Air fryer\n14:04:40, Air fryer\n14:13:05, Duvet"
          text={edit @draft.orders}
          problems={@faults.order_problems}
        >
          "One line for each order, with its time and product. Dates and am/pm are fine. With a header "
          "row, such as Time and Product, the columns can be in any order and others are ignored."
        </ListField>
      </div>
      if @refused is not none and @faults.day is none {
        <p class="danger" role="alert">
          "A chart needs a running order with no mistakes, and at least one order."
        </p>
      }
      <Buttons/>
    </form>
  </dialog.Dialog>
}

view Buttons() {
  <footer>
    if shelf.has_lists {
      <button type="button" class="ghost aside" on.click={forget()}>"Forget my day"</button>
    } else if @draft == (Lists {}) {
      <button type="button" class="ghost aside" on.click={fill_in_example()}>
        "Fill in an example"
      </button>
    }
    if @refused == @draft and @faults.day is not none {
      <button type="button" on.click={chart_draft()}>
        "Leave out {@faults.order_problems.size.with_noun("line", "lines")}"
      </button>
    }
    <button type="button" on.click={@is_open = false}>"Close"</button>
    <button class="primary">"Chart it"</button>
  </footer>
}

view ListField(label: Str, example: Str, edit text: Text, problems: [Problem], children: view()) {
  var is_unreadable = false

  action load(file: File) {
    restart if running

    contents = await Files.read_text(file)
    @is_unreadable = contents is none
    if contents is some(loaded) { @text = loaded }
  }

  <uploads.DropZone class="list-field" on.files={for file in value { load(file) }}>
    <header>
      <h3>{label}</h3>
      <uploads.FileButton
        class="small"
        multiple={false}
        on.files={for file in value { load(file) }}
      >
        "Open {label.lower_ascii()} file"
      </uploads.FileButton>
    </header>
    <CodeField aria-label={label} placeholder={example} value={edit @text}/>
    <small>children()</small>
    if @is_unreadable {
      <p class="danger" role="alert">"That file isn't text. Save it as CSV (UTF-8)."</p>
    }
    if not problems.is_empty() {
      <div class="problems danger" role="alert">
        for i, problem in problems[..min(problems.size, problems_shown)] key i {
          <p>"Line {problem.line}: {problem.message}"</p>
        }
        if problems.size > problems_shown {
          <p>"And {(problems.size - problems_shown).with_commas()} more."</p>
        }
      </div>
    }
  </uploads.DropZone>
}

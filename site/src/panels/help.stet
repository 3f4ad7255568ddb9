// How the page works, and its keyboard shortcuts.
import widgets/dialog
import widgets/shortcuts { Command }
import ../state/focus

type Shortcut = next | previous | unpin | whole_day | help

live commands = [
  Command { id: Shortcut.next, label: "Pin the next moment", keys: "n" },
  Command { id: Shortcut.previous, label: "Pin the previous moment", keys: "p" },
  Command { id: Shortcut.unpin, label: "Let go of the pinned moment", keys: "escape" },
  Command { id: Shortcut.whole_day, label: "Show the whole day", keys: "w" },
  Command { id: Shortcut.help, label: "Show this help", keys: "?" },
]

var listener = shortcuts.Listener()
var is_open = false

pub fn open() { @is_open = true }

pub fn press_key(event: KeyEvent) {
  shortcut = @listener.press(event, @commands) else return
  match shortcut {
    :next => focus.go_to(focus.next)
    :previous => focus.go_to(focus.previous)
    :unpin => focus.pin(none)
    :whole_day => focus.show_whole_day()
    :help => open()
  }
}

pub view Help() {
  if not @is_open { return }
  <dialog.Dialog class="help" aria-label="The method" on.close={@is_open = false}>
    <header class="row">
      <h2>"How it works"</h2>
      <button class="small end" on.click={@is_open = false}>"Close"</button>
    </header>
    <ol>
      <li>
        <b>"Time the callers. "</b>
        "When a price is revealed and nothing else is selling that product, the rush that follows "
        "shows how long people take to order. Your list of orders has to cover the reveal, and the "
        "15 minutes after it. The lag's range allows for luck, so it's wider after a small rush. "
        "Without a rush to time, the lag is fitted: it's the one that best explains when "
        "each product's orders came, and its range is the lags that do about as well. With under 100 "
        "orders to go by, or if 1 minute and 7 are both in the range, it's a guess of 3 minutes, with "
        "a range of 1 to 7."
      </li>
      <li>
        <b>"Shift the orders back. "</b>
        "Orders are shared among their own product's earlier moments, by how well each explains "
        "their timing. The steady trickle that would have come anyway is background."
      </li>
      <li>
        <b>"Divide by fair airtime. "</b>
        "Sold-out minutes don't count, and nor does the airtime whose callers got through to find "
        "the stock gone, or would have come before the first order in your list or after the last. "
        "Any order taken during a sellout is background."
      </li>
    </ol>
    <p class="muted">
      "These are estimates. A ± is roughly how far luck could have moved one, if the lag is right. "
      "It's wider where orders are few or could be a neighbor's, and errs on the wide side. "
      "Moments that are shorter than the lag blur together, so a weak one gains from its neighbors. "
      "Products differ in appeal, so choose one above the chart for the fairest comparison."
    </p>
    <p class="muted">
      "A winner also has to be first at both ends of the lag's range, unless you set the lag, which "
      "is then taken as known. On simulated days of 2,000 orders, the fit is usually within a tenth "
      "of the truth. It's rougher with a few hundred orders, or in a heavy background. If your "
      "orders' times have no seconds, a measured or fitted lag is about half a minute short, and "
      "its range doesn't allow for that."
    </p>
    <p class="muted">
      "Nothing is known before your list's first order or after its last, and the chart marks that "
      "time. A real silence there looks the same, so export from well before the show to well after."
    </p>
    <p class="muted">
      "Head your orders' column of products Product, and it's used. Next best is Item or SKU, if it "
      "names a product on air. Otherwise it's the column that does so on the most lines, with a "
      "caution, and if two such columns disagree you're asked to head the right one. Check that "
      "caution, since a column of what was on air can pass for what was ordered."
    </p>
    <p class="muted">
      "Dates keep other days' orders out. Write them in figures, under a heading such as Date, "
      "OrderDate, Day or Ordered on. If your orders have none but another column does, a caution "
      "names it, unless it's about something else, as Delivery date is."
    </p>
    <p class="muted">
      "In the running order, a Duration such as 1:30 is minutes and seconds, unless its heading says "
      "h:mm or hh:mm. Then it's hours and minutes, for moments and sellouts alike."
    </p>
    <p class="muted">
      "An order for a color or size, such as “Mop - Blue” or “Quilt (King)”, counts as an order for "
      "its product, unless that whole name is on air itself. It takes the product's name, a space, "
      "and then a hyphen and a space or an opening round bracket, so “Quilt cover” and “Quilt-King” "
      "are other products."
    </p>
    <h3>"Getting around"</h3>
    <p>"Hover to scrub, drag to move and click to pin. To zoom, pinch or hold Ctrl and scroll."</p>
    <shortcuts.Sheet commands={@commands}/>
  </dialog.Dialog>
}

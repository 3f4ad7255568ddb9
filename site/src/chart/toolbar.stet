import icons { Icon }
import ../rules/clock { minute, time_text }
import ../state/focus
import ../state/study

pub view Toolbar() {
  <div class="toolbar">
    shown = focus.viewport.span()
    <h2 id="shown">"{to_the_minute(shown.start)} to {to_the_minute(shown.end)}"</h2>
    <select
      aria-label="Product to show"
      value={focus.product}
      on.change={focus.show_product(value)}
    >
      <option value="">"All products"</option>
      for product, name in study.day.products key product {
        <option value="{product}">{name}</option>
      }
    </select>
    <button
      class="ghost icon small"
      aria-label="Zoom out"
      data-tip="Zoom out"
      disabled={not focus.viewport.can_zoom_out()}
      on.click={focus.zoom(0.5, 0.5)}
    >
      <Icon name={icons.zoom_out}/>
    </button>
    <button
      class="ghost icon small"
      aria-label="Zoom in"
      data-tip="Zoom in, or pinch, or hold Ctrl and scroll"
      disabled={not focus.viewport.can_zoom_in()}
      on.click={focus.zoom(2.0, 0.5)}
    >
      <Icon name={icons.zoom_in}/>
    </button>
    <button
      class="ghost small"
      disabled={not focus.viewport.can_zoom_out()}
      on.click={focus.show_whole_day()}
    >
      "Whole day"
    </button>
  </div>
}

fn to_the_minute(time: Int) -> Text { time_text((time + minute / 2).floor_div(minute) * minute) }

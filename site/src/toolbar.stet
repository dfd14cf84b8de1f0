// The brushes, and the key to the chart.
import ./painting
import ./stroke { Brush }

table hint(brush: Brush) -> Str {
  :work        => "Click or drag over the days that each actor works. Start on paint to erase it."
  :unavailable => "Click or drag over the dates that each actor can't make. Start on paint to erase it."
}

pub view Toolbar() {
  <div class="toolbar">
    <div class="segmented" role="group" aria-label="Brush">
      for brush in Brush.all {
        <button aria-pressed={brush == painting.brush} on.click={painting.choose(brush)}>
          <span class="swatch" data-paint={brush}></span>
          {brush.label}
        </button>
      }
    </div>
    <p class="muted">{hint(painting.brush)}</p>
  </div>
}

// A chart of the worst case growing with each link, against the band that the buyer allows.
import ./buildup { Row }
import ./comparison { Stack }
import ./dimensions { BuyerDimension }
import ./length { Limits }
import ./notation
import ./order { Order }
import ./wording

const width = 400.0
const plot_left = 62.0
const plot_right = 386.0
const top = 26
const row_height = 21

// Whatever is too thin to see is still drawn this wide.
const least_width = 2.0

fn x_of(amount: Int, scale: Limits) -> F64 {
  plot_left + (plot_right - plot_left) * F64(amount - scale.low) / F64(scale.width())
}

// The length that `least_width` stands for.
fn least_length(scale: Limits) -> Size {
  (F64(scale.width()) * least_width / (plot_right - plot_left)).ceil().to_int()
    else panic("a scale has a finite width")
}

fn scale_for(stack: Stack, dimension: BuyerDimension) -> Limits {
  all = stack.range.joined(dimension.concession?.limits else dimension.drawn.limits)
  padding = all.width() / 20 + length.micron
  Limits { low: all.low - padding, high: all.high + padding }
}

pub view BuildupChart(order: Order, stack: Stack, dimension: BuyerDimension) {
  scale = scale_for(stack, dimension)
  allowed = dimension.drawn.limits
  rows = buildup.rows(order, stack, dimension, least_length(scale))
  bottom = top + rows.size * row_height + 3
  middle = x_of((allowed.low + allowed.high) / 2, scale)

  <svg
    class="buildup"
    viewBox="0 0 {width} {bottom + 20}"
    role="img"
    aria-label="The worst case, growing with each link of the chain, against the buyer's limits"
  >
    if dimension.unrefused_limits() is some(asked) {
      <Strip class="asked" range={asked} scale={scale} y={top - 6} height={bottom - top + 6}/>
    }
    <Strip class="allowed" range={allowed} scale={scale} y={top - 6} height={bottom - top + 6}/>
    <text class="legend" x={middle.clamp(plot_left + 40.0, plot_right - 40.0)} y={top - 12}>
      "Buyer allows"
    </text>
    for at, row in rows key at {
      <BarRow row={row} scale={scale} y={top + at * row_height} is_last={at + 1 == rows.size}/>
    }
    <LimitLabels allowed={allowed} scale={scale} y={bottom + 15}/>
  </svg>
}

view BarRow(row: Row, scale: Limits, y: Int, is_last: Bool) {
  <g class="bar" class.last={is_last}>
    <text x="0" y={y + 12}>{row.label}</text>
    <Strip class="whole" range={row.whole} scale={scale} y={y} height={14}/>
    if row.too_short is some(red) {
      <Strip class="beyond" range={red} scale={scale} y={y} height={14}/>
    }
    if row.too_long is some(red) {
      <Strip class="beyond" range={red} scale={scale} y={y} height={14}/>
    }
    if row.conceded_short is some(piece) {
      <Strip class="conceded" range={piece} scale={scale} y={y} height={14} least={0.0}/>
    }
    if row.conceded_long is some(piece) {
      <Strip class="conceded" range={piece} scale={scale} y={y} height={14} least={0.0}/>
    }
  </g>
}

// The two figures go under the band's edges, or side by side if it's too narrow for that.
view LimitLabels(allowed: Limits, scale: Limits, y: Int) {
  shown = length.shown_limits(allowed)
  (left, right) = (x_of(allowed.low, scale), x_of(allowed.high, scale))

  if right - left > 64.0 {
    <text class="legend" x={left} y={y}>{notation.microns(shown.low)}</text>
    <text class="legend" x={right} y={y}>{notation.microns(shown.high)}</text>
  } else {
    <text class="legend" x={left.clamp(plot_left + 20.0, plot_right - 50.0)} y={y}>
      {wording.in_mm(allowed)}
    </text>
  }
}

// Draws a range of lengths as a rectangle. A conceded piece has no `least`, since stretching it
// could hide some red or pass its bar's end.
view Strip(range: Limits, scale: Limits, y: Int, height: Int, least: F64 = least_width, ...rect) {
  x = x_of(range.low, scale)
  <rect x={x} y={y} width={max(x_of(range.high, scale) - x, least)} height={height} .../>
}

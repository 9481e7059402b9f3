// Plots a potter's bowls by width and height, with a box around the chosen four. The box's two
// sides add up to the score.
import ../../share/bowl { MatchingSet, MeasuredBowl }

// The edges of the plotted area, and the gap that its dots keep from them, in the drawing's units.
const left = 48.0
const right = 468.0
const top = 10.0
const bottom = 250.0
const margin = 20.0

// Both axes share one `zoom`, in units to a millimeter, since both count equally toward a score.
data Plot { middle_width: F64, middle_height: F64, zoom: F64 }

fn Plot.around(bowls: [MeasuredBowl]) -> Plot {
  (middle_width, width_span) = middle_and_span(bowls.map(it => Int(it.width)))
  (middle_height, height_span) = middle_and_span(bowls.map(it => Int(it.height)))
  (room_across, room_up) = (right - left - 2.0 * margin, bottom - top - 2.0 * margin)
  Plot { middle_width, middle_height, zoom: min(room_across / width_span, room_up / height_span) }
}

// The span is at least 4 mm, so that identical bowls still get a scale.
fn middle_and_span(lengths: [Int]) -> (F64, F64) {
  if lengths.is_empty() { panic("only a potter who has a set is plotted") }
  (low, high) = (F64(lengths.min() else never), F64(lengths.max() else never))
  ((low + high) / 2.0, max(high - low, 4.0))
}

fn Plot.x(self, width: Int) -> F64 { (left + right) / 2.0 + (F64(width) - @middle_width) * @zoom }

fn Plot.y(self, height: Int) -> F64 {
  (top + bottom) / 2.0 - (F64(height) - @middle_height) * @zoom
}

// Round lengths that are far enough apart to label.
fn Plot.ticks(self) -> List<Int> {
  step = [1, 2, 5, 10, 20, 50, 100].first_where(it => F64(it) * @zoom >= 36.0) else 200
  List.filled_by(1000 / step + 1, i => i * step)
}

pub view SizePlot(bowls: [MeasuredBowl], set: MatchingSet) {
  live plot = Plot.around(bowls)
  live spares = bowls.filter(bowl => not set.has(bowl.number))

  <svg
    class="plot"
    viewBox="0 0 480 292"
    role="img"
    aria-label="The bowls by width and height, as listed in the table below"
  >
    <Axes plot={@plot}/>
    <SetBox plot={@plot} set={set}/>
    for bowl in @spares {
      // Bowls of the same size share one dot.
      twins = @spares.filter(other => other.size() == bowl.size())
      if twins.first() != bowl { continue }
      (x, y) = (@plot.x(bowl.width), @plot.y(bowl.height))
      <g class="spare">
        <circle cx={x} cy={y} r="3.5"/>
        <text x={x + 7.0} y={y + 4.0}>{numbers_of(twins)}</text>
      </g>
    }
    for bowl in set.bowls {
      <circle class="chosen" cx={@plot.x(bowl.width)} cy={@plot.y(bowl.height)} r="4.5"/>
    }
  </svg>
}

fn numbers_of(bowls: [MeasuredBowl]) -> Text { bowls.map(bowl => "{bowl.number}").join(", ") }

// The box is a path, since a rect that has no height isn't drawn. Its dots are too close together
// for a label each.
view SetBox(plot: Plot, set: MatchingSet) {
  live narrowest = set.bowls.map(it => Int(it.width)).min() else never
  live widest = set.bowls.map(it => Int(it.width)).max() else never
  live lowest = set.bowls.map(it => Int(it.height)).min() else never
  live tallest = set.bowls.map(it => Int(it.height)).max() else never

  (x1, x2) = (plot.x(@narrowest), plot.x(@widest))
  (y1, y2) = (plot.y(@lowest), plot.y(@tallest))

  <path class="set-box" d="M{x1} {y1}H{x2}V{y2}H{x1}Z"/>
  <text class="chosen" x={(x1 + x2) / 2.0} y={y2 - 9.0} text-anchor="middle">
    {numbers_of(set.bowls)}
  </text>
}

view Axes(plot: Plot) {
  for width in plot.ticks() if left <= plot.x(width) <= right {
    <line x1={plot.x(width)} x2={plot.x(width)} y1={top} y2={bottom}/>
    <text class="width-tick" x={plot.x(width)} y={bottom + 16.0} text-anchor="middle">{width}</text>
  }
  for height in plot.ticks() if top <= plot.y(height) <= bottom {
    <line x1={left} x2={right} y1={plot.y(height)} y2={plot.y(height)}/>
    <text class="height-tick" x={left - 6.0} y={plot.y(height) + 4.0} text-anchor="end">
      {height}
    </text>
  }
  <text x={(left + right) / 2.0} y={bottom + 36.0} text-anchor="middle">"Width (mm)"</text>
  <text transform="translate(12 {(top + bottom) / 2.0}) rotate(-90)" text-anchor="middle">
    "Height (mm)"
  </text>
}

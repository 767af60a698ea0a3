// The notebook's chart.
import shading { Vec2 }
import ../notebook/chart { Chart, badge_radius, bottom, left, right, top, y_of }
import ../notebook/record { Record }
import ./clock { clock }

// There are different numbers of these, so that the same two seldom come up together.
const colors: List<Literal> = ["#ffd876", "#62c8ff", "#ff8fb0", "#9fe3c8", "#c9a8ff"]
const dashes: List<Literal> = ["none", "7 3", "2 2", "9 2 2 2", "4 5", "13 3", "6 2 2 2 2 2"]

fn color_of(number: Int) -> Literal { colors[(number - 1) % colors.size] }

pub view Arrivals(records: List<Record>) {
  live chart = Chart.of(records)

  <svg
    class="arrivals"
    viewBox="0 0 320 178"
    role="img"
    aria-label="A chart of the share of cells that had reached a reservoir against time, with {records.size.with_noun("line", "lines")}"
  >
    <g class="shares">
      for percent in [0, 25, 50, 75, 100] {
        y = y_of(10 * percent)
        <line x1={left} x2={right} y1={y} y2={y}/>
        <text x={left - 5} y={y}>"{percent}%"</text>
      }
    </g>
    <g class="times">
      for second in @chart.marks() {
        <text x={@chart.x_of(second)} y={bottom + 15}>{clock(second)}</text>
      }
    </g>
    <text class="title" transform="translate(7 {(top + bottom) / 2}) rotate(-90)">
      "Reached a reservoir"
    </text>
    <text class="title" x={(left + right) / 2} y={bottom + 30}>"Time (minutes:seconds)"</text>
    for line in @chart.lines { <Trace number={line.number} points={line.points}/> }
    for line in @chart.lines {
      <g class="number-badge" style.color={color_of(line.number)}>
        <circle cx={line.badge.x} cy={line.badge.y} r={badge_radius - 1}/>
        <text x={line.badge.x} y={line.badge.y}>"{line.number}"</text>
      </g>
    }
  </svg>
}

// A piece of a record's line, for the list to show.
pub view Swatch(number: Int) {
  <svg class="swatch" viewBox="0 0 30 4" aria-hidden="true">
    <Trace number={number} points={[Vec2 { x: 0, y: 2 }, Vec2 { x: 30, y: 2 }]}/>
  </svg>
}

view Trace(number: Int, points: List<Vec2>) {
  <polyline
    class="trace"
    style.color={color_of(number)}
    stroke-dasharray={dashes[(number - 1) % dashes.size]}
    points={points.map(point => "{point.x.to_fixed(1)},{point.y.to_fixed(1)}").join(" ")}
  />
}

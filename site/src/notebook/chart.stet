// Lays out the chart of arrivals against time. Places are in the units of its SVG.
import shading { Vec2, vec2 }
import ./record { Record }

// The sides of the area that has the lines.
pub const left: F32 = 48
pub const right: F32 = 298
pub const top: F32 = 10
pub const bottom: F32 = 140

pub const badge_radius: F32 = 8

// `points` has one for each second, and `badge` is where the record's number stands.
pub data Line { key number: Int, points: List<Vec2>, badge: Vec2 }

// The time axis has this many whole minutes, so that it seldom moves.
pub data Chart { minutes: Size, lines: List<Line> = [] }

pub fn Chart.of(records: [Record]) -> Chart {
  longest = records.map(record => record.seconds()).max() else 0
  var chart = Chart { minutes: max(longest.ceil_div(60), 1) }
  for record in records {
    points = List.filled_by(
      record.samples.size,
      second => vec2(chart.x_of(second), y_of(record.samples[second].arrived_per_mille())),
    )
    chart.lines.push(Line { number: record.number, badge: chart.room_for_badge(points), points })
  }

  chart
}

pub fn Chart.x_of(self, second: Size) -> F32 {
  left + (right - left) * F32(second) / F32(@minutes * 60)
}

pub fn y_of(per_mille: Int) -> F32 { bottom - (bottom - top) * F32(per_mille) / 1000 }

// The seconds that the time axis names.
pub fn Chart.marks(self) -> List<Size> {
  apart = if @minutes <= 2 { 15 * @minutes } else { 60 }
  List.filled_by(@minutes * 60 / apart + 1, k => k * apart)
}

// A badge stands just past the end of its line. If an earlier one is there it moves back along the
// line, and if there's no room on that either, it goes above or below the end.
fn Chart.room_for_badge(self, points: [Vec2]) -> Vec2 {
  end = points[points.size - 1] + vec2(badge_radius, 0)
  column =
    List.filled_by(14, k => end + vec2(0, F32((k / 2 + 1) * (k % 2 * 2 - 1)) * 2 * badge_radius))
  places = [end] + points.reversed() + column.filter(place => top <= place.y <= bottom)
  places.first_where(place => @lines.all(line => (line.badge - place).length() >= 2 * badge_radius))
    else end
}

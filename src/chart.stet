// Draws a journey's speed along the line, as text.
import ./line { Line }
import ./plain { Phase, Sample }
import ./step { Step }
import ./units

const width = 72
const max_rows = 17
const kmh_per_row_choices = [1, 2, 5, 10, 20, 25, 50, 100]
const columns_per_label = 12
const margin = 7

const bars: List<Text> = [" ", "▁", "▂", "▃", "▄", "▅", "▆", "▇", "█"]
const limit_marks: List<Text> = ["_", "─", "▔"]  // low, midway and high in a row
const legend = "█ speed   _ limit   P pulling   = cruising   . coasting   B braking"

table letter(phase: Phase) -> Str {
  :pulling  => "P"
  :cruising => "="
  :coasting => "."
  :braking  => "B"
}

data Column { kmh: F64, limit_kmh: Int, phase: Phase, has_stop: Bool, has_tunnel: Bool }

// The steps are those of every leg, and each has its sample.
pub fn draw(steps: [Step], line: Line, samples: [Sample]) -> Text {
  columns = List.filled_by(width, i => column_at(steps, line, samples, i))

  // A limit that's far above the train's speed is left off, so that it doesn't flatten the chart.
  peak = columns.map(column => whole(column.kmh)).max() else panic("there are columns")
  top = columns.map(column => column.limit_kmh).filter(limit => limit <= 2 * peak).max() else peak
  highest = max(top, peak)
  kmh_per_row = kmh_per_row_choices.first_where(each => highest / each < max_rows)
    else panic("a train's top speed is at most 1,000 km/h")

  var text = row("km/h", "")
  for level in reverse 0..=highest / kmh_per_row {
    floor_kmh = level * kmh_per_row
    cells = columns.map(column => Text(cell(column, floor_kmh, kmh_per_row)))
    text += row("{floor_kmh}", "│" + cells.join(""))
  }

  text += row("", "└" + ("┴" + "─".repeat(columns_per_label - 1)).repeat(width / columns_per_label))
  text += row("km", " " + distance_labels(line.length_m))
  text += row("drive", " " + columns.map(column => letter(column.phase)).join(""))
  if not line.stops.is_empty() {
    text += row("stops", " " + columns.map(each => if each.has_stop { "^" } else { " " }).join(""))
  }

  if not line.tunnels.is_empty() {
    text += row(
      "tunnel",
      " " + columns.map(each => if each.has_tunnel { "#" } else { " " }).join(""),
    )
  }

  text + row("", " " + legend)
}

// A column shows its step with the lowest limit, so that a short restriction can't be missed. Of
// several, it shows the nearest to its middle.
fn column_at(steps: [Step], line: Line, samples: [Sample], index: Int) -> Column {
  (from_m, to_m) = (line.length_m * index / width, line.length_m * (index + 1) / width)
  first = steps.partition_point(step => step.to_m() <= from_m)
  end = steps.partition_point(step => step.from_m < to_m)
  nearest = steps[first..end].find_min_by(step => {
    (step.limit_kmh, (2 * step.to_m() - from_m - to_m).abs())
  })

  shown = first + (nearest else panic("a line has more metres than the chart has columns"))
  has_stop = line.stops.any(stop => from_m <= stop.at_m < to_m)
  Column {
    kmh: if has_stop { 0.0 } else { F64(samples[shown].squared).sqrt() },
    limit_kmh: steps[shown].limit_kmh,
    phase: notable_phase(samples[first..end], samples[shown].phase),
    has_stop,
    has_tunnel: line.tunnels.any(tunnel => tunnel.from_m < to_m and from_m < tunnel.to_m),
  }
}

// Braking and pulling are often brief, so they're shown wherever in a column they happen.
fn notable_phase(samples: [Sample], otherwise: Phase) -> Phase {
  if samples.any(sample => sample.phase is :braking) { return :braking }
  if samples.any(sample => sample.phase is :pulling) { :pulling } else { otherwise }
}

fn cell(column: Column, floor_kmh: Int, kmh_per_row: Int) -> Str {
  eighths = whole(8.0 * (column.kmh - F64(floor_kmh)) / F64(kmh_per_row)).clamp(0, 8)
  headroom = column.limit_kmh - floor_kmh
  if eighths == 0 and 0 <= headroom < kmh_per_row {
    limit_marks[3 * headroom / kmh_per_row]
  } else {
    bars[eighths]
  }
}

fn distance_labels(length_m: Int) -> Text {
  var labels = ""
  for index in 0..width by columns_per_label {
    labels += units.km(length_m * index / width).pad_end(columns_per_label)
  }

  labels
}

fn row(label: Str, body: Str) -> Text { "{label.pad_start(margin - 1)} {body}".trim_end() + "\n" }

fn whole(number: F64) -> Int { number.floor().to_int() else panic("speeds are finite") }

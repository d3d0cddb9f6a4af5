// Draws the timing chart as SVG. Each staff has a line for each stroke type, so that the chart can
// be read without color.
import markup
import math { pi }
import ./listing { Stroke }
import ./marks { Repetition }
import ./placement { Place }
import ./report
import ./verdict { Verdict }

const margin = 24.0
const heading_height = 72.0
const line_gap = 20.0
const staff_padding = 56.0  // This is space for a staff's title and its scale.
const min_staff_width = 960.0
const width_per_place = 24.0

// A staff covers this much of a recording that has no marks.
const unmarked_staff_length = 4s

const colors: List<Text> = ["#0072b2", "#d55e00", "#009e73", "#cc79a7", "#e69f00", "#56b4e9"]

// A stroke on a staff, or a place's average. `position` and `spread` are fractions of the staff.
type Dot {
  position: F64,
  verdict: Verdict,
  strength: F64,
  tooltip: Text,
  spread: F64 = 0.0,
  is_square: Bool = false,
}

type Staff { title: Text, start: Duration, length: Duration, dots: List<Dot> }

fn stroke_dot(stroke: Stroke, start: Duration, length: Duration) -> Dot {
  Dot {
    position: (stroke.time - start).float_seconds() / length.float_seconds(),
    verdict: stroke.verdict,
    strength: F64(stroke.strength),
    tooltip: "{report.describe(stroke)} at {report.seconds(stroke.time)} s",
    is_square: stroke.origin == :added_by_hand,
  }
}

fn staff_of(title: Str, start: Duration, length: Duration, strokes: [Stroke]) -> Staff {
  Staff { title, start, length, dots: strokes.map(stroke => stroke_dot(stroke, start, length)) }
}

// Stretches in which she doesn't play are left out.
fn unmarked_staffs(strokes: [Stroke]) -> List<Staff> {
  strokes.chunks_by(stroke => stroke.time / unmarked_staff_length).map(stretch => {
    start = stretch[0].time.round_down(unmarked_staff_length)
    staff_of("From {start.seconds()} s", start, unmarked_staff_length, stretch)
  })
}

// Returns the name that most of a place's strokes were given, or else all that they might have.
fn usual_verdict(place: Place) -> Verdict {
  // A place is drawn under one name only if most of its strokes were given that name outright.
  claim if result is :named(name) {
    2 * place.strokes.count(played => played.stroke.verdict == :named(name)) > place.strokes.size
  }

  for name, count in place.name_counts {
    if 2 * count > place.strokes.size { return :named(name) }
  }

  :uncertain(Set.of(place.strokes.flat_map(played => played.stroke.verdict.names())).keys())
}

// Shows the places that she played in at least half of the repetitions.
fn average_staff(places: [Place], repetitions: [Repetition]) -> Staff {
  length = repetitions.sum(repetition => repetition.length()) / repetitions.size
  dots = places.filter(place => 2 * place.strokes.size >= repetitions.size).map(place => Dot {
    position: place.position(),
    verdict: usual_verdict(place),
    strength: place.strength(),
    tooltip: "played in {place.strokes.size} of {repetitions.size}",
    spread: (place.spread() else 0.0) / length.float_seconds(),
  })

  Staff { title: "On average, with bars for the spread", start: 0s, length, dots }
}

fn marked_staffs(strokes: [Stroke], repetitions: [Repetition], places: [Place]) -> List<Staff> {
  var staffs: List<Staff> = [average_staff(places, repetitions)]
  for index, repetition in repetitions {
    inside = strokes.filter(stroke => marks.belongs_to(stroke.time, repetition))
    staffs.push(staff_of("Repetition {index + 1}", repetition.start, repetition.length(), inside))
  }

  staffs
}

// `guides` are the positions of the upright lines that cross every staff.
type Layout { names: List<Text>, names_right: F64, left: F64, width: F64, guides: List<F64> }

fn Layout.new(names: [Text], staffs: [Staff], guides: [F64]) -> Layout {
  var longest_name = 0, width = min_staff_width, earliest = 0.0
  for name in names { longest_name = max(longest_name, name.char_count()) }
  for staff in staffs {
    width = max(width, width_per_place * F64(staff.dots.size))
    for dot in staff.dots { earliest = min(earliest, dot.position) }
  }

  names_right = margin + 9.0 * F64(longest_name)
  Layout { names, names_right, left: (names_right + 16.0 - earliest * width).ceil(), width, guides }
}

fn Layout.x(self, position: F64) -> F64 { (@left + position * @width).round_to(2) }

fn line_y(line: Int) -> F64 { line_gap * F64(line + 1) }

// A square has the area of a circle with this radius, so that it looks just as strong.
fn square(x: F64, y: F64, radius: F64, color: Str) -> Html {
  side = (radius * pi.sqrt()).round_to(1)
  (left, top) = ((x - side / 2.0).round_to(2), (y - side / 2.0).round_to(2))
  "<rect x='{left}' y='{top}' width='{side}' height='{side}' fill='{color}' stroke='{color}'/>"
}

fn Layout.draw_dot(self, dot: Dot) -> Html {
  x = @x(dot.position)
  radius = (2.0 + 0.7 * dot.strength.sqrt()).round_to(1)
  names = dot.verdict.names()
  is_certain = dot.verdict is :named(_)
  var shapes = List<Html>()
  for name in names {
    line = @names.find(name) else panic("every stroke's name is in the kit")
    (y, color) = (line_y(line), colors[line % colors.size])
    fill: Str = if is_certain { color } else { "white" }
    if dot.is_square {
      shapes.push(square(x, y, radius, color))
    } else {
      shapes.push("<circle cx='{x}' cy='{y}' r='{radius}' fill='{fill}' stroke='{color}'/>")
    }

    if dot.spread > 0.0 {
      (low, high) = (@x(dot.position - dot.spread), @x(dot.position + dot.spread))
      shapes.push(
        "<line x1='{low}' x2='{high}' y1='{y}' y2='{y}' stroke='black' stroke-width='2'/>"
      )
    }

    if not is_certain {
      shapes.push("<text x='{x}' y='{y}' dx='{radius + 2.0}' dy='4'>?</text>")
    }
  }

  if names.is_empty() {
    shapes.push("<text x='{x}' y='13' text-anchor='middle'>?</text>")
  }

  "<g><title>{dot.tooltip}</title>{shapes}</g>\n"
}

fn Layout.draw_staff(self, staff: Staff, top: F64) -> Html {
  bottom = line_y(@names.size) - line_gap / 2.0
  var parts: List<Html> = ["<text x='{margin}' font-weight='bold'>{staff.title}</text>\n"]
  for line, name in @names {
    y = line_y(line)
    parts.push("<text x='{@names_right}' y='{y + 4.0}' text-anchor='end'>{name}</text>")
    parts.push("<line x1='{@x(0.0)}' x2='{@x(1.0)}' y1='{y}' y2='{y}' stroke='#ccc'/>\n")
  }

  for guide in @guides {
    parts.push("<line x1='{@x(guide)}' x2='{@x(guide)}' y1='8' y2='{bottom}' stroke='#bbb'/>\n")
  }

  for quarter in 0..=4 {
    (x, y) = (@x(F64(quarter) / 4.0), bottom + 14.0)
    time = report.seconds(staff.start + staff.length * quarter / 4)
    parts.push(
      "<text x='{x}' y='{y}' text-anchor='middle' font-size='10' fill='#666'>{time} s</text>\n"
    )
  }

  for dot in staff.dots { parts.push(@draw_dot(dot)) }
  "<g transform='translate(0 {top})'>\n{parts}</g>\n"
}

// This has a line of its own, since the rest of the key can fill the chart's width.
fn square_key(staffs: [Staff]) -> Html {
  if not staffs.any(staff => staff.dots.any(dot => dot.is_square)) { return "" }
  words = "A square is a stroke that was added by hand, so its time was not measured."
  "<text x='{margin}' y='74' fill='#666'>{words}</text>"
}

pub fn draw(
  title: Str,
  names: [Text],
  strokes: [Stroke],
  repetitions: [Repetition],
  places: [Place],
) -> Html {
  is_marked = not repetitions.is_empty()
  staffs = if is_marked {
    marked_staffs(strokes, repetitions, places)
  } else {
    unmarked_staffs(strokes)
  }

  guides: List<F64> = if is_marked { staffs[0].dots.map(dot => dot.position) } else { [] }
  layout = Layout(names, staffs, guides)
  staff_height = line_gap * F64(names.size) + staff_padding
  drawn = List.filled_by(staffs.size, i => {
    layout.draw_staff(staffs[i], heading_height + margin + staff_height * F64(i))
  })

  width = layout.x(1.0) + 2.0 * margin
  height = heading_height + margin + staff_height * F64(staffs.size)
  var key = "A larger dot is a stronger stroke. A question mark is an uncertain one."
  if is_marked { key += " Upright lines show where strokes fall on average." }
  """
    <svg xmlns="http://www.w3.org/2000/svg" width="{width}" height="{height}"
      viewBox="0 0 {width} {height}" font-family="sans-serif" font-size="13" xml:space="preserve">
    <rect width="{width}" height="{height}" fill="white"/>
    <text x="{margin}" y="36" font-size="20" font-weight="bold">{title}</text>
    <text x="{margin}" y="58" fill="#666">{key}</text>{square_key(staffs)}
    {drawn}</svg>

    """
}

// Draws the growth of the work as a still SVG, with a panel for each starting order.
import markup
import ./chart_layout { Axis, spread }
import ./growth { Growth }
import ./methods { Method }
import ./starting_order { Order }
import ./picture

const style: Html = embed "chart_style.html"

// The page has a projector's shape.
const page_width = 1280
const page_height = 720
const margin = 16
const header_height = 92
const card_gap = 8
const card_height = page_height - header_height - margin

// A plot is drawn around its origin, so a higher point has a lower y, below zero.
const plot_left = 86
const plot_top = 96
const plot_height = 446
const dot_radius = 7
const stripe_length = 8

// End labels have two lines each, in a column on the plot's right.
const leader_width = 28
const label_width = 96
const label_height = 46

// All panels share this.
data Scale { suitcases: Axis, work: Axis, width: Int }

fn Scale.x(self, size: Int) -> Text { @suitcases.distance(size, @width).to_fixed(2) }
fn Scale.y(self, work: Int) -> Text { @work.distance(-work, plot_height).to_fixed(2) }

data Dot { size: Int, work: Int }

// One method's work in one panel.
data Line { method: Method, dots: List<Dot> } where dots.size > 0

fn Line.end(self) -> Dot { @dots[@dots.size - 1] }

fn lines_of(growth: Growth, order: Order) -> List<Line> {
  rows = growth.rows.filter(row => row.order == order)
  List.filled_by(growth.methods.size, at => Line {
    method: growth.methods[at],
    dots: rows.map(row => Dot { size: row.size, work: row.totals[at].work() }),
  })
}

fn axes(scale: Scale) -> Html {
  along: List<Html> = scale.suitcases.ticks().map(size => """
    <g class="along" transform="translate({scale.x(size)} 0)"><path class="grid" d="M0 0v{-plot_height}"/>
    <text class="tick" y="26" text-anchor="middle">{size}</text></g>

    """)
  up: List<Html> = scale.work.ticks().map(work => """
    <g class="up" transform="translate(0 {scale.y(work)})"><path class="grid" d="M0 0h{scale.width}"/>
    <text class="tick" x="-12" y="5" text-anchor="end">{work}</text></g>

    """)
  """
    {along}{up}<path class="axes" d="M0 {-plot_height}V0H{scale.width}"/>
    <text class="axis-title" x="{scale.width / 2}" y="54">Suitcases</text>
    <text class="axis-title" x="-12" y="{-plot_height - 22}">Work</text>
    """
}

// The path has a piece from each dot to the next. Dashes start afresh in each piece, so two lines
// that meet stay in step, however they got there.
fn outline(line: Line, scale: Scale) -> Text {
  points: List<Text> = line.dots.map(dot => "{scale.x(dot.size)} {scale.y(dot.work)}")
  List.filled_by(points.size - 1, at => "M{points[at]}L{points[at + 1]}").join("")
}

// The lines are drawn whole, and then again in dashes, each with shorter ones than the line before.
// So a line looks solid by itself, and any that coincide each keep a stripe.
fn draw_lines(lines: [Line], scale: Scale) -> List<Html> {
  var whole = List<Html>(), dashed = List<Html>()
  for at, line in lines {
    (name, path) = (line.method.name, outline(line, scale))
    dashes = "{(lines.size - at) * stripe_length} {at * stripe_length}"
    whole.push("<path class='line {name}' d='{path}'/>")
    dashed.push("<path class='stripes {name}' d='{path}' stroke-dasharray='{dashes}'/>")
  }

  whole + dashed
}

// In the same way, dots that coincide each keep a slice, which is a thick dash around their center.
fn draw_dots(lines: [Line], scale: Scale) -> List<Html> {
  var whole = List<Html>(), slices = List<Html>()
  for at, line in lines {
    for dot in line.dots {
      (name, x, y) = (line.method.name, scale.x(dot.size), scale.y(dot.work))
      whole.push("<circle class='dot {name}' cx='{x}' cy='{y}' r='{dot_radius}'/>")
      slices.push("""
        <circle class="slice {name}" cx="{x}" cy="{y}" r="{F64(dot_radius) / 2.0}" stroke-width="{dot_radius}" pathLength="{lines.size}" stroke-dasharray="{lines.size - at} {at}"/>
        """)
    }
  }

  whole + slices
}

// Labels come in the order that their lines end, so their leaders can't cross.
fn end_labels(lines: [Line], scale: Scale) -> List<Html> {
  rising = lines.sorted_by(line => line.end().work)
  wanted = rising.map(line => line.end().work * plot_height / scale.work.end)
  left = scale.width + leader_width
  var labels = List<Html>()
  for at, height in spread(wanted, label_height, plot_height) {
    line = rising[at]
    labels.push("""
      <g class="label {line.method.name}"><path class="leader" d="M{scale.width} {scale.y(line.end().work)}L{left - 4} {-height}"/>
      <text x="{left}" y="{-height - 3}">{line.method.short_title()} <tspan x="{left}" dy="19">{line.end().work}</tspan></text></g>

      """)
  }

  labels
}

table panel_title(order: Order, seed: Int) -> Text {
  :shuffled | _ => "Shuffled, seed {seed}"
  :sorted   | _ => "Sorted, lightest first"
  :reversed | _ => "Reversed, heaviest first"
}

pub fn draw(growth: Growth) -> Text {
  largest = growth.rows.map(row => row.size).max() else panic("growth has a row")
  work = growth.rows.flat_map(row => row.totals.map(total => total.work()))
  card_width = (page_width - 2 * margin + card_gap) / growth.orders.size - card_gap
  plot_width = card_width - plot_left - leader_width - label_width
  scale = Scale {
    suitcases: Axis.ending_at(largest, min(plot_width / 50, 10)),
    work: Axis.beyond(work.max() else panic("growth has a method"), 10),
    width: plot_width,
  }

  var panels = List<Html>()
  for at, order in growth.orders {
    lines = lines_of(growth, order)
    panels.push("""
      <g class="panel" transform="translate({margin + at * (card_width + card_gap)} {header_height})">
      <rect class="card" width="{card_width}" height="{card_height}" rx="12"/>
      <text class="order" x="20" y="38">{panel_title(order, growth.seed)}</text>
      <g transform="translate({plot_left} {plot_top + plot_height})">
      {axes(scale)}
      {end_labels(lines, scale)}{draw_lines(lines, scale)}
      {draw_dots(lines, scale)}</g>
      </g>

      """)
  }

  heading = "How the work grows"
  var key = "Work is comparisons plus moves."
  key += " Each label gives the work for {largest.with_noun("suitcase", "suitcases")}."
  if growth.methods.size > 1 { key += " Lines that run together are striped." }
  chart: Html = """
    <svg xmlns="http://www.w3.org/2000/svg" viewBox="0 0 {page_width} {page_height}" width="100%" height="100%">
    <title>{heading}</title>
    {picture.style}{style}
    <rect class="page" width="{page_width}" height="{page_height}"/>
    <text class="heading" x="{margin + 4}" y="42">{heading}</text>
    <text class="key" x="{margin + 4}" y="72">{key}</text>
    {panels}</svg>

    """
  chart.xml()
}

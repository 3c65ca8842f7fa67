// SVG's own animation elements (SMIL), which need no script and so play inside an <img> too.
//
// Html can't vouch for an animation's values, so they're written here as plain text. That's safe
// because this module's callers can only pass it numbers.
import markup
import ./timeline { ticks_per_beat }

// Every animation in a picture lasts the whole playback, which is what keeps them in step.
pub data Playback { ticks: Int, beat: Duration, repeats: Bool }

pub data Point { x: Int, y: Int }

// The first key of an animation is at tick 0.
pub data Key<T> { tick: Int, value: T }

fn Point.text(self) -> Text { "{@x},{@y}" }

// A tick as a share of the playback, with enough digits to tell it from its neighbors.
fn Playback.share(self, tick: Int) -> Text {
  (F64(tick) / F64(@ticks)).to_fixed("{@ticks}".size + 2).without_trailing_zeros()
}

fn Playback.element(self, opening: Str, keys: [Key<Text>]) -> Html {
  require keys.size > 0 and keys[0].tick == 0

  seconds = @beat.float_seconds() * F64(@ticks) / F64(ticks_per_beat)
  ending = if @repeats { `repeatCount="indefinite"` } else { `fill="freeze"` }
  times = keys.map(key => @share(key.tick)).join(";")
  values = keys.map(key => key.value).join(";")

  // The last value is held until the end.
  last = keys[keys.size - 1].value
  markup.any_html("""
    <{opening} dur="{seconds.to_fixed(3)}s" {ending} keyTimes="{times};1" values="{values};{last}"/>
    """)
}

const translation = `animateTransform attributeName="transform" type="translate"`
const discrete = `calcMode="discrete"`

// Moves the parent element smoothly from each point to the next.
pub fn Playback.glide(self, keys: [Key<Point>]) -> Html {
  @element(translation, keys.map(key => Key { tick: key.tick, value: key.value.text() }))
}

// Puts the parent element at each point in turn, with no motion in between.
pub fn Playback.jump(self, keys: [Key<Point>]) -> Html {
  @element("{translation} {discrete}", keys.map(key => Key {
    tick: key.tick,
    value: key.value.text(),
  }))
}

// Gives the parent polyline or polygon each shape in turn.
pub fn Playback.reshape(self, keys: [Key<List<Point>>]) -> Html {
  shapes =
    keys.map(key => Key { tick: key.tick, value: key.value.map(point => point.text()).join(" ") })
  @element("animate attributeName=\"points\" {discrete}", shapes)
}

// Shows and hides the parent element.
pub fn Playback.show(self, keys: [Key<Bool>]) -> Html {
  opacities: List<Key<Text>> =
    keys.map(key => Key { tick: key.tick, value: if key.value { "1" } else { "0" } })
  @element("animate attributeName=\"opacity\" {discrete}", opacities)
}

pub fn Playback.show_from(self, tick: Int) -> Html {
  @show([Key { tick: 0, value: false }, Key { tick, value: true }])
}

pub const reel_width = 18
pub const reel_height = 34

// A picture with reels needs this once. A nested <svg> would clip them too, but browsers give that
// a clock of its own, which can drift from the rest.
pub fn reel_window() -> Html {
  "<clipPath id='reel-window'><rect width='{reel_width}' height='{reel_height}'/></clipPath>"
}

// SVG can't animate text, so this shows one of a strip of symbols through a window, as an odometer
// does. Each key holds a position in `symbols`.
pub fn Playback.reel(self, symbols: [Str], keys: [Key<Int>]) -> Html {
  strip: List<Html> = List.filled_by(symbols.size, at => """
    <text x="{reel_width / 2}" y="{at * reel_height + 26}">{symbols[at]}</text>
    """)
  offsets =
    keys.map(key => Key { tick: key.tick, value: Point { x: 0, y: -key.value * reel_height } })
  """
    <g class="reel" clip-path="url(#reel-window)"><g transform="translate(0 {offsets[0].value.y})">{strip}{@jump(offsets)}</g></g>
    """
}

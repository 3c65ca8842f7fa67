// SVG's own animation elements (SMIL), which need no script and so play inside an <img> too.
//
// Html can't vouch for an animation's values, so they're written here as plain text. That's safe
// because this module's callers can only pass it numbers.
import markup
import ./timeline { ticks_per_beat }

// Every animation in a picture lasts the whole playback, which is what keeps them in step.
pub data Playback { ticks: Int, beat: Duration, repeats: Bool }

pub data Point { x: Int, y: Int }

// The first key of an animation is at tick 0.
pub data Key<T> { tick: Int, value: T }

fn Point.text(self) -> Text { "{@x},{@y}" }

// A tick as a share of the playback, with enough digits to tell it from its neighbors.
fn Playback.share(self, tick: Int) -> Text {
  (F64(tick) / F64(@ticks)).to_fixed("{@ticks}".size + 2).without_trailing_zeros()
}

fn Playback.element(self, opening: Str, keys: [Key<Text>]) -> Html {
  require keys.size > 0 and keys[0].tick == 0

  seconds = @beat.float_seconds() * F64(@ticks) / F64(ticks_per_beat)
  ending = if @repeats { `repeatCount="indefinite"` } else { `fill="freeze"` }
  times = keys.map(key => @share(key.tick)).join(";")
  values = keys.map(key => key.value).join(";")

  // The last value is held until the end.
  last = keys[keys.size - 1].value
  markup.any_html("""
    <{opening} dur="{seconds.to_fixed(3)}s" {ending} keyTimes="{times};1" values="{values};{last}"/>
    """)
}

const translation = `animateTransform attributeName="transform" type="translate"`

// Moves the parent element smoothly from each point to the next.
pub fn Playback.glide(self, keys: [Key<Point>]) -> Html {
  @element(translation, keys.map(key => Key { tick: key.tick, value: key.value.text() }))
}

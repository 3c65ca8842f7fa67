// Draws each suitcase to fit inside one cell. Heavier ones are bigger and redder.
import markup
import unicode
import ./layout { cell_width }
import ./luggage { Suitcase }
import ./markings { Marking }

// How far down a cell the wheels touch the ground.
pub const ground = 52

// Roughly how wide a letter is with its accents, in tenths of an average one.
fn breadth(letter: Str) -> Int {
  base = letter.char_list()[0]
  match base {
    'm' | 'w' | 'M' | 'W' | '@' | '…' => 17
    'i' | 'j' | 'l' | 'I' | ' ' | '.' | ',' | '-' | '\'' | '’' => 5
    _ if unicode.display_width(letter) == 0 => 0
    _ if is_square(base) => 20
    else => if unicode.is_upper(base) { 13 } else { 10 }
  }
}

// Symbols, emoji and the letters of most Asian scripts are about as wide as they're tall.
fn is_square(letter: Char) -> Bool {
  match unicode.script(letter) {
    :latin | :greek | :cyrillic | :armenian | :georgian | :hebrew | :arabic | :thai => false
    else => Int(letter) > 0x7f
  }
}

// Whether the style sheet's fonts keep close to `breadth` for this character.
fn is_predictable(letter: Char) -> Bool {
  letter is 'a'..='z' | 'A'..='Z' | '0'..='9' | ' ' | '.' | ','
}

// A picture can't measure its reader's font. So unless the text is predictable and fits in `room`,
// the browser is told how wide to make it.
pub fn fitted_text(text: Str, class: Str, x: Int, y: Int, letter_width: Int, room: Int) -> Html {
  width = (unicode.graphemes(text).map(breadth).sum() * letter_width).ceil_div(10)
  if width <= room and text.char_list().all(is_predictable) {
    return "<text class='{class}' x='{x}' y='{y}'>{text}</text>"
  }

  "<text class='{class}' x='{x}' y='{y}' textLength='{min(width, room)}' lengthAdjust='spacingAndGlyphs'>{text}</text>"
}

// `heft` runs from 0 for the lightest weight to 100 for the heaviest.
fn draw(suitcase: Suitcase, marking: Marking, heft: Int) -> Html {
  width = 56 + 2 * (heft * 6 / 100)
  height = 33 + heft * 12 / 100
  middle = cell_width / 2
  left = middle - width / 2
  right = left + width
  bottom = ground - 2
  top = bottom - height
  hue = 190 - heft * 185 / 100

  weight =
    fitted_text(suitcase.kilograms(), "weight", middle, (top + bottom) / 2 - 1, 9, width - 22)
  owner = fitted_text(marking.tag, "owner", middle, bottom - 5, 6, width - 16)
  badge: Html = if marking.badge is some(number) {
    digits = fitted_text("{number}", "turn", right - 4, top + 7, 6, 11)
    "<circle class='badge' cx='{right - 4}' cy='{top + 3}' r='7'/>{digits}"
  } else {
    ""
  }

  """
    <title>{suitcase.label()}</title>
    <path class="handle" d="M{middle - 9} {top}v-4h18v4"/>
    <path class="wheels" d="M{left + 10} {bottom - 1}h1M{right - 11} {bottom - 1}h1"/>
    <rect x="{left}" y="{top}" width="{width}" height="{height}" rx="6" fill="hsl({hue},72%,66%)" stroke="hsl({hue},50%,30%)"/>
    <path class="tag" d="M{left + 3} {bottom - 9}l6 -6H{right - 4}v12H{left + 9}z"/>
    {weight}{owner}{badge}
    """
}

// Sizes and colors go by rank, so that close weights still look different.
pub fn draw_all(suitcases: [Suitcase], markings: [Marking]) -> List<Html> {
  weights = Set.of(suitcases.map(suitcase => suitcase.weight.units)).keys().sorted()
  var drawings = List<Html>()
  for at, suitcase in suitcases {
    rank = weights.partition_point(other => other < suitcase.weight.units)
    heft = if weights.size == 1 { 50 } else { rank * 100 / (weights.size - 1) }
    drawings.push(draw(suitcase, markings[at], heft))
  }

  drawings
}

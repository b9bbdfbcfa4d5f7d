// The pieces that every part of the picture is drawn with.
import markup
import unicode
import ./estimate { Estimate }
import ./layout { Pixels, Rect }

pub table Style | size: Int | weight: Int | color: Str {
  title         | 24        | 700         | "#26231e"
  heading       | 13        | 700         | "#26231e"
  strong        | 12        | 700         | "#26231e"
  plain         | 12        | 400         | "#26231e"
  faint         | 12        | 400         | "#6b655b"
}

pub type Anchor = start | middle | end

// A strip of the picture. `width` only matters if it's wider than the plot.
pub data Section { content: Html, height: Pixels, width: Pixels = 0 }

// The viewer chooses the font, so this is a guess, in hundredths of the font's size.
fn char_width(c: Char) -> Int {
  match c {
    'i' | 'j' | 'l' | 'f' | 't' | 'r' | 'I' | ' ' | ',' | '.' => 33
    'm' | 'w' | 'M' | 'W' | '%' => 92
    'A'..='Z' | '&' => 73
    else => 57 * unicode.char_width(c)
  }
}

pub fn Style.width_of(self, words: Str) -> Pixels {
  var hundredths = 0
  for c in words.chars { hundredths += char_width(c) }
  Pixels.units(hundredths * @size * if @weight > 400 { 11 } else { 10 })
}

pub fn half(length: Pixels) -> Pixels { length.div(2, :down) }

pub fn number(length: Pixels) -> Text { length.text().without_trailing_zeros() }

// `y` is the baseline.
pub fn text(words: Str, style: Style, x: Pixels, y: Pixels, anchor: Anchor = :start) -> Html {
  """
    <text x="{number(x)}" y="{number(y)}" text-anchor="{anchor.name}" font-size="{style.size}" font-weight="{style.weight}" fill="{style.color}">{words}</text>

    """
}

pub fn rect(at: Rect, fill: Str) -> Html {
  """
    <rect x="{number(at.x)}" y="{number(at.y)}" width="{number(at.width)}" height="{number(at.height)}" fill="{fill}"/>

    """
}

pub fn line(points: [(Pixels, Pixels)]) -> Html {
  path = points.map(((x, y)) => "{number(x)},{number(y)}").join(" ")
  "<polyline points=\"{path}\" fill=\"none\" stroke=\"#9a9386\"/>\n"
}

pub fn moved(x: Pixels, y: Pixels, content: Html) -> Html {
  "<g transform=\"translate({number(x)} {number(y)})\">\n{content}</g>\n"
}

pub fn hatching(at: Rect) -> Html { rect(at, "url(#hatch)") }

// A patch of a crop's color, which is hatched if the estimate is unreliable.
pub fn patch(at: Rect, color: Str, estimate: Estimate) -> Html {
  var patch = rect(at, color)
  if estimate.doubt is not none { patch.add(hatching(at)) }
  patch
}

// Hatching can't be seen on a sliver or on a total, so an unreliable figure carries a mark too.
pub fn mark(estimate: Estimate) -> Str {
  if estimate.doubt is none { "" } else { "*" }
}

pub fn document(title: Str, width: Pixels, height: Pixels, content: Html) -> Text {
  page: Html = """
    <svg xmlns="http://www.w3.org/2000/svg" width="{number(width)}" height="{number(height)}" viewBox="0 0 {number(width)} {number(height)}" font-family="Helvetica, Arial, sans-serif">
    <title>{title}</title>
    <defs><pattern id="hatch" width="6" height="6" patternUnits="userSpaceOnUse" patternTransform="rotate(45)"><path d="M3 0V6" stroke="#26231e" stroke-opacity="0.55" stroke-width="1.3"/></pattern></defs>
    {rect(Rect { x: 0, y: 0, width, height }, "#fffdf8")}{content}</svg>

    """
  page.xml()
}

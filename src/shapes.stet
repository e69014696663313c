// The SVG elements that the picture is made of.
import markup
import ./layout { Point }
import ./timeline { State }

pub const ink = "#23283a"
pub const faint_ink = "#6d7285"
pub const night_blue = "#34447a"

pub type Anchor = start | middle | end

pub data Font {
  size: Int = 9,
  color: Str = faint_ink,
  anchor: Anchor = :start,
  is_bold: Bool = false,
}

pub fn label(x: F64, y: Int, text: Str, font: Font = Font {}) -> Html {
  weight = if font.is_bold { 700 } else { 400 }
  """
    <text x="{x.to_fixed(1)}" y="{y}" font-size="{font.size}" font-weight="{weight}" fill="{font.color}" text-anchor="{font.anchor.name}">{text}</text>

    """
}

// Its spaces are kept as they were typed.
pub fn remark(x: Int, y: Int, text: Str) -> Html {
  """
    <text x="{x}" y="{y}" font-size="10" fill="{ink}" xml:space="preserve">{text}</text>

    """
}

// A thin white edge lets it be read on any color. It's shorter than a bar, even with that.
pub fn letter(x: F64, y: Int, text: Str) -> Html {
  """
    <text x="{x.to_fixed(1)}" y="{y}" font-size="9" font-weight="700" fill="{ink}" text-anchor="middle" stroke="#ffffff" stroke-width="2" stroke-linejoin="round" paint-order="stroke">{text}</text>

    """
}

pub fn bar(x: F64, y: Int, width: F64, height: Int, color: Str) -> Html {
  """
    <rect x="{x.to_fixed(1)}" y="{y}" width="{width.to_fixed(1)}" height="{height}" fill="{color}"/>

    """
}

// Both kinds of unknown time are hatched, so that they stand apart even without color.
pub fn state_bar(x: F64, y: Int, width: F64, height: Int, state: State) -> Html {
  match state {
    :asleep => bar(x, y, width, height, night_blue)
    :awake => bar(x, y, width, height, "#fdf5df")
    :filled => bar(x, y, width, height, "#f7e4ae")
    :unrecorded => bar(x, y, width, height, "url(#unrecorded)")
    :disputed => bar(x, y, width, height, "url(#disputed)")
  }
}

pub const hatching: Html = """
  <defs>
  <pattern id="unrecorded" width="5" height="5" patternUnits="userSpaceOnUse" patternTransform="rotate(45)"><rect width="5" height="5" fill="#eceef2"/><rect width="1.4" height="5" fill="#b9bdc9"/></pattern>
  <pattern id="disputed" width="3" height="3" patternUnits="userSpaceOnUse" patternTransform="rotate(-45)"><rect width="3" height="3" fill="#eceef2"/><rect width="1.4" height="3" fill="#5d6272"/></pattern>
  </defs>

  """

pub fn outline(x: F64, y: Int, width: F64, height: Int, color: Str) -> Html {
  """
    <rect x="{x.to_fixed(1)}" y="{y + 1}" width="{width.to_fixed(1)}" height="{height - 2}" rx="2" fill="none" stroke="{color}" stroke-dasharray="3 2"/>

    """
}

// Joins two sightings of a nap.
pub fn link(from: Point, to: Point, is_dotted: Bool) -> Html {
  dashes = if is_dotted { "1.5 2.5" } else { "none" }
  """
    <line x1="{from.x.to_fixed(1)}" y1="{from.y}" x2="{to.x.to_fixed(1)}" y2="{to.y}" stroke="{ink}" stroke-opacity="0.7" stroke-dasharray="{dashes}"/>

    """
}

pub fn stroke(from: Point, to: Point, color: Str) -> Html {
  """
    <line x1="{from.x.to_fixed(1)}" y1="{from.y}" x2="{to.x.to_fixed(1)}" y2="{to.y}" stroke="{color}" stroke-width="2.5" stroke-linecap="round"/>

    """
}

pub fn curve(from: Point, to: Point) -> Text {
  halfway = (from.y + to.y) / 2
  (from_x, to_x) = (from.x.to_fixed(1), to.x.to_fixed(1))
  "M {from_x} {from.y} C {from_x} {halfway} {to_x} {halfway} {to_x} {to.y}"
}

// A curve that goes out at one edge of the rows, and comes back in at the other.
pub fn wrapped_curve(from: Point, to: Point, out: Int, back: Int) -> Text {
  halfway = (from.y + to.y) / 2
  (from_x, to_x) = (from.x.to_fixed(1), to.x.to_fixed(1))
  "M {from_x} {from.y} Q {from_x} {halfway} {out} {halfway} "
    + "M {back} {halfway} Q {to_x} {halfway} {to_x} {to.y}"
}

// Leads from one track into another, along a curve that ends at `to`.
pub fn merging(path: Str, to: Point, color: Str) -> Html {
  """
    <path d="{path}" fill="none" stroke="{color}" stroke-width="2.5"/>
    <circle cx="{to.x.to_fixed(1)}" cy="{to.y}" r="4" fill="{color}" stroke="#ffffff"/>

    """
}

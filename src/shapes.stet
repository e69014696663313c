// The SVG elements that the picture is made of.
import markup
import ./timeline { State }

pub const ink = "#23283a"
pub const faint_ink = "#6d7285"
pub const night_blue = "#34447a"

pub type Anchor = start | middle | end

pub data Font {
  size: Int = 9,
  color: Str = faint_ink,
  anchor: Anchor = :start,
  is_bold: Bool = false,
}

pub fn label(x: F64, y: Int, text: Str, font: Font = Font {}) -> Html {
  weight = if font.is_bold { 700 } else { 400 }
  """
    <text x="{x.to_fixed(1)}" y="{y}" font-size="{font.size}" font-weight="{weight}" fill="{font.color}" text-anchor="{font.anchor.name}">{text}</text>

    """
}

pub fn bar(x: F64, y: Int, width: F64, height: Int, color: Str) -> Html {
  """
    <rect x="{x.to_fixed(1)}" y="{y}" width="{width.to_fixed(1)}" height="{height}" fill="{color}"/>

    """
}

// Both kinds of unknown time are hatched, so that they stand apart even without color.
pub fn state_bar(x: F64, y: Int, width: F64, height: Int, state: State) -> Html {
  match state {
    :asleep => bar(x, y, width, height, night_blue)
    :awake => bar(x, y, width, height, "#fdf5df")
    :unrecorded => bar(x, y, width, height, "url(#unrecorded)")
    :disputed => bar(x, y, width, height, "url(#disputed)")
  }
}

pub const hatching: Html = """
  <defs>
  <pattern id="unrecorded" width="5" height="5" patternUnits="userSpaceOnUse" patternTransform="rotate(45)"><rect width="5" height="5" fill="#eceef2"/><rect width="1.4" height="5" fill="#b9bdc9"/></pattern>
  <pattern id="disputed" width="3" height="3" patternUnits="userSpaceOnUse" patternTransform="rotate(-45)"><rect width="3" height="3" fill="#eceef2"/><rect width="1.4" height="3" fill="#5d6272"/></pattern>
  </defs>

  """

// The family's faces, as SVG paths that both the panels and the canvas can draw. A portrait is a
// circle with a radius of 48 round the origin.
import ./rules/family { Guest }

// A shape is filled, unless it has a line width.
pub data Shape { drawing: Literal, color: Literal, line_width: F64 = 0.0 }

pub type Expression = hopeful | delighted | wistful

data Looks { skin: Literal, shirt: Literal, backdrop: Literal }

table looks(guest: Guest) -> Looks {
  :pip     => Looks { skin: "#ffd7b3", shirt: "#2f7fc1", backdrop: "#cfe8f7" }
  :nana    => Looks { skin: "#f3c9a8", shirt: "#8b5aa8", backdrop: "#d9c2ea" }
  :grandpa => Looks { skin: "#e9b78f", shirt: "#55703f", backdrop: "#bfd6a4" }
  :mama    => Looks { skin: "#d79b6c", shirt: "#c73f45", backdrop: "#fbd3cb" }
  :papa    => Looks { skin: "#f6c9a0", shirt: "#2c6f73", backdrop: "#bfe5df" }
  :odile   => Looks { skin: "#a9693f", shirt: "#e59a1f", backdrop: "#fde7ac" }
  :bruno   => Looks { skin: "#8a5434", shirt: "#44568f", backdrop: "#ccd3f0" }
  :juno    => Looks { skin: "#c98b5e", shirt: "#3d3a44", backdrop: "#f9cfe2" }
}

// Its band is on the origin.
pub const crown_drawing: Literal = "M-24 4L-30-22-14-10 0-26 14-10 30-22 24 4Q0 9-24 4Z"

const ink: Literal = "#35201a"

fn filled(drawing: Literal, color: Literal) -> Shape { Shape { drawing, color } }

fn line(drawing: Literal, color: Literal, line_width: F64) -> Shape {
  Shape { drawing, color, line_width }
}

pub fn portrait(guest: Guest, expression: Expression) -> List<Shape> {
  Looks { skin, shirt, backdrop } = looks(guest)
  var shapes: List<Shape> = [filled("M-48 0a48 48 0 1 0 96 0a48 48 0 1 0-96 0Z", backdrop)]
  shapes.append(hair_behind(guest))
  shapes.push(filled("M-30 37.4Q-24 24 0 24T30 37.4A48 48 0 0 1-30 37.4Z", shirt))
  shapes.push(filled("M-25 0a25 27 0 1 0 50 0a25 27 0 1 0-50 0Z", skin))
  shapes.push(line("M-16 9h1M15 9h1", "#ee6a5a55", 8.0))
  shapes + features(guest) + face(expression)
}

fn hair_behind(guest: Guest) -> List<Shape> {
  match guest {
    :nana => [filled("M-11-33a11 10 0 1 0 22 0a11 10 0 1 0-22 0Z", "#f7f4f0")]
    :grandpa => [filled("M-22-15Q-35-11-28 6H28Q35-11 22-15Z", "#f7f4f0")]
    :mama => [filled("M-29 31Q-39-32 0-32T29 31Z", "#3a2118")]
    :odile => [
      filled("M-26 16A13 13 0 0 1-34-6A13 13 0 0 1-24-27A14 14 0 0 1 0-36Z", "#2a1712"),
      filled("M26 16A13 13 0 0 0 34-6A13 13 0 0 0 24-27A14 14 0 0 0-1-36V0Z", "#2a1712"),
    ]
    :juno => [line("M-25-4Q-31 12-27 27M25-4Q31 12 27 27", "#4a2617", 9.0)]
    :pip | :papa | :bruno => []
  }
}

fn features(guest: Guest) -> List<Shape> {
  match guest {
    :pip => [
      filled(
        "M-26-2Q-29-28-5-29L-1-38 4-29 12-35 12-27Q28-22 26-2Q21-14 12-15Q-2-8-16-15Z",
        "#e0702a",
      ),
      line("M-17 7h.1M-13 9h.1M13 9h.1M17 7h.1", "#b8612c", 1.8),
    ]
    :nana => [
      filled("M-27 4Q-31-29 0-29T27 4Q23-14 0-20Q-23-14-27 4Z", "#f7f4f0"),
      line("M-2 0a7.5 7.5 0 1 0 0 .1H2a7.5 7.5 0 1 1 0 .1", "#9a6a1e", 1.8),
    ]
    :grandpa => [
      filled("M0 6Q-12 3-17 13Q-6 15 0 10Q6 15 17 13Q12 3 0 6Z", "#f7f4f0"),
      line("M-15-8l9-1M15-8l-9-1", "#f7f4f0", 4.0),
    ]
    :mama => [filled("M-26 2Q-27-29 0-29T26 2Q19-8 9-19Q-5-5-26 2Z", "#3a2118")]
    :papa => [
      filled("M-26 0Q-30-31 0-31T26 0L20-15Q0-12-20-15Z", "#8a5226"),
      line("M-18-6H-3V5H-18ZM18-6H3V5H18ZM-3-2H3", ink, 1.8),
    ]
    :odile => [
      filled("M-26-4Q-24-29 0-29T26-4Q14-18 0-18T-26-4Z", "#2a1712"),
      line("M-26 14h.1M26 14h.1", "#ffd24a", 8.0),
    ]
    :bruno => [
      filled("M-25-5Q-24-30 0-30T25-5Q18-19 0-19T-25-5Z", "#1f1410"),
      filled("M-25 0Q-27 34 0 34T25 0Q20 11 10 8H-10Q-20 11-25 0Z", "#1f1410"),
      line("M-5 16H5", "#b57b58", 12.0),
    ]
    :juno => [
      filled("M-26-12Q-24-35 0-35T26-12Z", "#d9457f"),
      line("M-24-12Q0-17 24-12M0-38h.1", "#fff3e2", 9.0),
    ]
  }
}

table face(expression: Expression) -> List<Shape> {
  :hopeful   => [line("M-9.5 0v.6M9.5 0v.6", ink, 5.0), line("M-6 15Q0 20 6 15", ink, 2.2)]
  :wistful   => [line("M-9.5 1v.6M9.5 1v.6", ink, 4.6), line("M-4 17.5Q0 16 4 17.5", ink, 2.2)]
  :delighted => [line("M-14 1q4.5-6 9 0M5 1q4.5-6 9 0", ink, 2.4), filled("M-8 13H8A8 9 0 0 1-8 13Z", "#7d1f24")]
}

// Small things that all parts of the picture use.
import markup
import unicode

pub data Point { x: F64, y: F64 }

pub const picture_width = 1600.0

pub const ink = "#22303a"
pub const faint_ink = "#5d6b74"
pub const limit_ink = "#8a5a00"
pub const limit_paint = "#ffc61a"
pub const paper = "#f7f3e8"

// Each is dark enough to read on the paper, and to carry a white name.
const liveries: List<Text> = [
  "#b3262e", "#7d3c98", "#1565c0", "#d96c06", "#00838f", "#c2187a", "#795548", "#37474f", "#8a8500",
  "#009a2e", "#d42cff", "#08006b",
]

pub fn livery(train: Size) -> Text { liveries[train % liveries.size] }

// A tenth of a pixel is close enough.
pub fn px(value: F64) -> Text { value.to_fixed(1).trim_suffix(".0") }

pub fn points_text(points: [Point]) -> Text {
  points.map(point => "{px(point.x)},{px(point.y)}").join(" ")
}

// We can't measure the viewer's font, so this errs on the wide side.
pub fn text_width(text: Str, size: F64) -> F64 { F64(unicode.display_width(text)) * size * 0.58 }

// A line of text, in a smaller size than `size` if it wouldn't fit in `room`.
pub fn label(text: Str, x: F64, y: F64, size: F64, room: F64) -> Html {
  width = text_width(text, size)
  fitted = if width > room { size * room / width } else { size }
  "<text x='{px(x)}' y='{px(y)}' font-size='{px(fitted)}'>{text}</text>"
}

expect label("A & <b>", 1.0, 2.25, 10.0, 100.0)
  .text()
  .ends_with("font-size='10'>A &amp; &lt;b&gt;</text>")

expect label("0123456789", 0.0, 0.0, 10.0, 29.0).text().contains("font-size='5'")

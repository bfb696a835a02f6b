// The colors, number formats and hints that the panels share.
import extra/term_ui as ui
import extra/tui { Color, Run, Style }
import ./controller { Lane }
import ./schedule { Percent }

pub const plain = Style {}
pub const strong = Style { bold: true }
pub const faint = Style { dim: true }
pub const good = Style { color: :green }
pub const caution = Style { color: :yellow, bold: true }
pub const alarm = Style { color: :red, bold: true }

pub const no_delay = "This route passes through an overloaded lane, so it has no reliable delay."

table lane_color(lane: Lane) -> Color {
  :fast   => :cyan
  :medium => :green
  :slow   => :magenta
}

pub fn lane_style(lane: Lane) -> Style { Style { color: lane_color(lane) } }

pub fn micros(time: Int) -> Text { "{time.with_commas()} µs" }

pub fn percent(share: Percent) -> Text { "{share.text().without_trailing_zeros()}%" }

// A line of keys, each with what it does.
pub fn key_hints(hints: [(Str, Str)]) {
  var runs = List<Run>()
  for (key, action) in hints {
    runs.extend([Run { text: " {key} ", style: strong }, Run { text: "{action} ", style: faint }])
  }

  ui.styled_text(runs, wraps: false)
}

// Draws the label of a result that's built on yesterday's data, so that no text can push it off the
// screen.
import extra/term_ui as ui
import extra/tui { Style }
import ./outlook { Forecast, yesterday_label }
import ./styles

// This goes in a row. Its width is fixed, so it's the rest of the row that gives way.
pub fn show(is_on_yesterday: Bool, style: Style = styles.caution) {
  if is_on_yesterday {
    ui.label(" {yesterday_label}", style, width: :fixed(yesterday_label.size + 1))
  }
}

// A forecast that's too long for a line wraps beside its label.
pub fn forecast_row(forecast: Forecast, indent: Size) {
  style = styles.for_verdict(forecast.verdict)
  ui.row(() => {
    ui.label("", width: :fixed(indent))
    ui.text(forecast.text, style)
    show(forecast.is_on_yesterday, style)
  })
}

// What the screens that show a total have in common.
import extra/term_ui as ui
import ./totals { Rounding }

// The line below a screen's totals. It says if they're rounded, so the notice takes no row from the
// dates or the blocks.
pub fn separator(rounding: Rounding) {
  :up_to(minutes) = rounding else return ui.separator()
  ui.row(() => {
    ui.label("── Hours rounded up to {minutes.with_noun("minute", "minutes")} per date ")
    ui.column(width: :fill, () => ui.separator())
  })
}

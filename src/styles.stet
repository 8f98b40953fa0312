// The colors. Each only repeats what the words say, so the screen also works without them.
import extra/tui { Style }
import ./outlook { Verdict }
import ./plan { Action }

pub const plain = Style {}
pub const strong = Style { bold: true }
pub const banner = Style { reverse: true }
pub const muted = Style { dim: true }
pub const good = Style { color: :green }
pub const caution = Style { color: :yellow }
pub const alarm = Style { color: :red, bold: true }

pub table for_verdict(verdict: Verdict) -> Style {
  :done                                 => muted
  :on_time(_) or :done_on_time(_)       => good
  :replaced                             => caution
  :late(_) or :done_late(_) or :stopped => alarm
}

pub table for_action(action: Action) -> Style {
  :leave or :blocked or :done or :restored => muted
  :rerun or :running                       => good
  :restore or :keep or :hold               => caution
  :undecided or :unconfirmed               => alarm
}

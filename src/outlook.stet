// Whether a plan meets the deadlines.
import zone { Zone }
import ./night { Deadline, Night }
import ./plan { Plan }

pub const yesterday_label = "[YESTERDAY'S DATA]"

// Turns a plan's minutes into times of day.
pub data Timeline { local: Zone, start: Moment }

pub type Verdict =
  // Last night's result stands.
  | done
  // Yesterday's files stand in for the job's.
  | replaced
  | on_time(finish: Moment)
  | late(finish: Moment)
  // This morning's result stands.
  | done_on_time(finish: Moment)
  | done_late(finish: Moment)
  // The job is held, or waits for something, so it has no finish time.
  | stopped

// `text` is a line such as "print_letters, due 08:30: 08:45, LATE by 15m". It leaves out the label,
// so that the screen can keep room for that.
pub data Forecast { verdict: Verdict, text: Text, is_on_yesterday: Bool }

pub fn Timeline.after(self, minutes: Int) -> Moment { @start + 1m * minutes }

// A time on another day than the start's says so, as in "01:30 (+1d)".
pub fn Timeline.format(self, at: Moment) -> Text {
  days = @local.to_local(at).date.day_number() - @local.to_local(@start).date.day_number()
  clock = @local.format("%H:%M", at)
  if days == 0 { clock } else { "{clock} ({if days > 0 { "+" } else { "" }}{days}d)" }
}

pub fn Timeline.verdict(self, night: Night, plan: Plan, deadline: Deadline) -> Verdict {
  finish = @after(plan.times[deadline.job].finish)
  match plan.steps[deadline.job].action {
    :leave | :keep | :done => {
      at = night.progress(deadline.job).succeeded_at else return :done
      if at > deadline.due { :done_late(at) } else { :done_on_time(at) }
    }
    :restore | :restored => :replaced
    :rerun | :running => if finish > deadline.due { :late(finish) } else { :on_time(finish) }
    :hold | :undecided | :unconfirmed | :blocked => :stopped
  }
}

pub fn Verdict.is_missed(self) -> Bool { self is not :done | :on_time(_) | :done_on_time(_) }

pub fn Timeline.forecast(self, night: Night, plan: Plan, deadline: Deadline) -> Forecast {
  verdict = @verdict(night, plan, deadline)
  outlook: Text = match verdict {
    :done => "done last night"
    :replaced => "not run"
    :on_time(finish) | :late(finish) => @margin(finish, deadline.due)
    :done_on_time(finish) | :done_late(finish) => "done {@margin(finish, deadline.due)}"
    :stopped => "NOT SCHEDULED"
  }

  Forecast {
    verdict,
    text: "{night.jobs[deadline.job].name}, due {@format(deadline.due)}: {outlook}",
    is_on_yesterday: plan.steps[deadline.job].is_on_yesterday,
  }
}

fn Timeline.margin(self, finish: Moment, due: Moment) -> Text {
  if finish > due { return "{@format(finish)}, LATE by {span(finish - due)}" }
  "{@format(finish)}, {span(due - finish)} to spare"
}

pub fn Forecast.labeled_text(self) -> Text {
  if @is_on_yesterday { "{@text} {yesterday_label}" } else { @text }
}

fn span(length: Duration) -> Text {
  minutes = length.ms().ceil_div(60_000)
  if minutes < 60 { "{minutes}m" } else { "{minutes / 60}h{(minutes % 60).zero_pad(2)}m" }
}

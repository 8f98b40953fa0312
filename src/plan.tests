import ./decisions { Answer, Choice }
import ./morning { Mark, MarkKind }
import ./samples { id_of, names_of, night_of, six }

fn plan_for(night: Night, choices: [(Str, Choice)], answers: [(Str, Answer)] = []) -> Plan {
  var decided = Decisions.new()
  for (name, choice) in choices { decided.choose(id_of(night, name), choice, []) }
  for (name, answer) in answers { decided.answer(id_of(night, name), answer, []) }
  Plan.new(night, decided, six)
}

// Returns each job's action, with * if it's on yesterday's data and ! if it's made stale.
fn actions(plan: Plan) -> Text {
  plan.steps
    .map(step => {
      "{step.action.name}{if step.is_on_yesterday { "*" } else { "" }}{if step.is_stale { "!" } else { "" }}"
    })
    .join(" ")
}

fn chain(middle: Str) -> Night {
  night_of(["failed a,10,safe,,,x", "{middle},,x,y", "ok c,5,safe,,y,", "ok d,1,safe,,,"])
}

test "each choice reaches the successful jobs downstream, and no others" {
  night = chain("ok b,20,safe")
  expect actions(plan_for(night, [])) == "undecided blocked* blocked* leave"
  expect actions(plan_for(night, [("a", :hold)])) == "hold blocked* blocked* leave"
  expect actions(plan_for(night, [("a", :rerun)])) == "rerun rerun! rerun! leave"
  expect actions(plan_for(night, [("a", :yesterday)])) == "restore* rerun*! rerun*! leave"
}

test "an unsafe job that succeeded waits to be confirmed or kept" {
  night = chain("ok b,20,unsafe")
  expect actions(plan_for(night, [("a", :rerun)])) == "rerun unconfirmed*! blocked*! leave"
  expect actions(plan_for(night, [("a", :rerun)], [("b", :confirmed)]))
    == "rerun rerun! rerun! leave"
  expect actions(plan_for(night, [("a", :rerun)], [("b", :keep)])) == "rerun keep*! leave*! leave"
}

test "an unsafe job that didn't succeed needs a confirmation, however far it got" {
  night = chain("{each("failed", "skipped", "started")} b,20,unsafe")
  expect plan_for(night, [("a", :rerun)]).steps[1].action == :unconfirmed
  expect plan_for(night, [("a", :rerun)], [("b", :keep)]).steps[1].action == :unconfirmed
  expect plan_for(night, [("a", :rerun)], [("b", :confirmed)]).steps[1].action == :rerun
}

test "choosing to rerun an unsafe cause isn't a confirmation" {
  expect actions(plan_for(night_of(["failed a,1,unsafe,,,"]), [("a", :rerun)])) == "unconfirmed"
}

test "a rerun that reads a kept result inherits its label" {
  night = night_of(["failed a,1,safe,,,x", "ok b,1,unsafe,,x,y", "failed c,1,safe,,y,"])
  expect actions(plan_for(night, [("a", :rerun), ("c", :rerun)], [("b", :keep)]))
    == "rerun keep*! rerun*"
}

test "a job that ran too early is labeled until it's rerun" {
  night = night_of(["ok b,1,safe,,x,y", "ok c,1,safe,,y,", "ok a,1,safe,,,x"])
  expect actions(plan_for(night, [("b", :hold)])) == "leave hold* blocked*"
  expect actions(plan_for(night, [("b", :rerun)])) == "leave rerun rerun!"
}

test "a hold blocks a later cause's rerun, but not its use of yesterday's data" {
  night = night_of(["failed a,1,safe,,,x", "ok b,1,safe,,x,y", "failed c,1,safe,,y,"])
  expect actions(plan_for(night, [("a", :hold), ("c", :rerun)])) == "hold blocked* blocked"
  expect actions(plan_for(night, [("a", :hold), ("c", :yesterday)])) == "hold blocked* restore*"
}

test "a job starts when its slowest feeder finishes" {
  night = night_of([
    "failed slow,30,safe,,,x",
    "failed join,5,safe,,x z,",
    "failed quick,0,safe,,,y",
    "failed middle,10,safe,,y,z",
  ])
  plan = plan_for(night, [("slow", :rerun), ("quick", :rerun)])
  expect names_of(night, plan.order) == "slow quick middle join"
  expect plan.order.map(id => plan.times[id].finish) == [30, 0, 10, 35] and plan.minutes() == 35
  expect plan_for(night, [("slow", :yesterday), ("quick", :rerun)]).minutes() == 15
}

// Marks these jobs' steps in turn, as they are in the plan for these decisions.
fn marked(take night: Night, plan: Plan, names: Str, kind: MarkKind = :done) -> Night {
  for name in names.words() {
    job = id_of(night, name)
    step = plan.steps[job]
    work = step.action.work else panic("{name} isn't a step")
    night.add_mark(Mark { job, work, kind, at: six, is_on_yesterday: step.is_on_yesterday })
  }

  night
}

fn done_on_yesterday(middle: Str, names: Str) -> Night {
  night = chain(middle)
  marked(night, plan_for(night, [("a", :yesterday)], [("b", :confirmed)]), names)
}

test "a done step takes no more time, and what it feeds still has to be run" {
  plan = plan_for(done_on_yesterday("ok b,20,safe", "a b"), [("a", :yesterday)])
  expect actions(plan) == "restored* done* rerun*! leave" and plan.minutes() == 5
}

test "a step is done again if a file that it read is to be replaced, or has been" {
  night = done_on_yesterday("ok b,20,safe", "a b c")
  expect actions(plan_for(night, [("a", :yesterday)])) == "restored* done* done* leave"
  again = plan_for(night, [("a", :rerun)])
  expect actions(again) == "rerun rerun! rerun! leave"
  expect actions(plan_for(marked(night, again, "a"), [("a", :rerun)])) == "done rerun! rerun! leave"
  expect actions(plan_for(marked(night, again, "a b c"), [("a", :rerun)])) == "done done done leave"
}

test "what's built on an unsafe job stays done until that's confirmed" {
  night = done_on_yesterday("skipped b,20,unsafe", "a b c")
  expect actions(plan_for(night, [("a", :rerun)])) == "rerun unconfirmed*! done*! leave"
  expect actions(plan_for(night, [("a", :rerun)], [("b", :keep)])) == "rerun keep*! done*! leave"
  expect actions(plan_for(night, [("a", :rerun)], [("b", :confirmed)]))
    == "rerun rerun! rerun! leave"
}

test "a hold stops only the steps that aren't done" {
  plan = plan_for(done_on_yesterday("ok b,20,safe", "a b"), [("a", :hold)])
  expect actions(plan) == "restored* done* blocked*! leave"
}

test "a rerun that reads its own restored file is labeled" {
  night = night_of(["failed a,1,safe,,x,x"])
  expect actions(plan_for(night, [("a", :rerun)])) == "rerun"
  restored = marked(night, plan_for(night, [("a", :yesterday)]), "a")
  expect actions(plan_for(restored, [("a", :rerun)])) == "rerun*"
}

test "a step that's done early keeps its place in the order" {
  night = night_of([
    "failed slow,30,safe,,,x",
    "failed quick,10,safe,,,y",
    "failed after_slow,5,safe,,x,",
    "failed after_quick,5,safe,,y,",
  ])
  choices: List<(Str, Choice)> = [("slow", :rerun), ("quick", :rerun)]
  before = plan_for(night, choices)
  expect names_of(night, before.order) == "slow quick after_quick after_slow"
  expect plan_for(marked(night, before, "slow"), choices).order == before.order
}

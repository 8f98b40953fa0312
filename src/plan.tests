import ./decisions { Answer, Choice }
import ./samples { id_of, names_of, night_of }

fn plan_for(night: Night, choices: [(Str, Choice)], answers: [(Str, Answer)] = []) -> Plan {
  var decided = Decisions.new()
  for (name, choice) in choices { decided.choose(id_of(night, name), choice, []) }
  for (name, answer) in answers { decided.answer(id_of(night, name), answer, []) }
  Plan.new(night, decided)
}

// Returns each job's action, with * if it's on yesterday's data and ! if it's made stale.
fn actions(plan: Plan) -> Text {
  plan.steps
    .map(step => {
      "{step.action.name}{if step.is_on_yesterday { "*" } else { "" }}{if step.is_stale { "!" } else { "" }}"
    })
    .join(" ")
}

fn chain(middle: Str) -> Night {
  night_of(["failed a,10,safe,,,x", "{middle},,x,y", "ok c,5,safe,,y,", "ok d,1,safe,,,"])
}

test "each choice reaches the successful jobs downstream, and no others" {
  night = chain("ok b,20,safe")
  expect actions(plan_for(night, [])) == "undecided blocked* blocked* leave"
  expect actions(plan_for(night, [("a", :hold)])) == "hold blocked* blocked* leave"
  expect actions(plan_for(night, [("a", :rerun)])) == "rerun rerun! rerun! leave"
  expect actions(plan_for(night, [("a", :yesterday)])) == "restore* rerun*! rerun*! leave"
}

test "an unsafe job that succeeded waits to be confirmed or kept" {
  night = chain("ok b,20,unsafe")
  expect actions(plan_for(night, [("a", :rerun)])) == "rerun unconfirmed*! blocked*! leave"
  expect actions(plan_for(night, [("a", :rerun)], [("b", :confirmed)]))
    == "rerun rerun! rerun! leave"
  expect actions(plan_for(night, [("a", :rerun)], [("b", :keep)])) == "rerun keep*! leave*! leave"
}

test "an unsafe job that didn't succeed needs a confirmation, however far it got" {
  night = chain("{each("failed", "skipped", "started")} b,20,unsafe")
  expect plan_for(night, [("a", :rerun)]).steps[1].action == :unconfirmed
  expect plan_for(night, [("a", :rerun)], [("b", :keep)]).steps[1].action == :unconfirmed
  expect plan_for(night, [("a", :rerun)], [("b", :confirmed)]).steps[1].action == :rerun
}

test "choosing to rerun an unsafe cause isn't a confirmation" {
  expect actions(plan_for(night_of(["failed a,1,unsafe,,,"]), [("a", :rerun)])) == "unconfirmed"
}

test "a rerun that reads a kept result inherits its label" {
  night = night_of(["failed a,1,safe,,,x", "ok b,1,unsafe,,x,y", "failed c,1,safe,,y,"])
  expect actions(plan_for(night, [("a", :rerun), ("c", :rerun)], [("b", :keep)]))
    == "rerun keep*! rerun*"
}

test "a job that ran too early is labeled until it's rerun" {
  night = night_of(["ok b,1,safe,,x,y", "ok c,1,safe,,y,", "ok a,1,safe,,,x"])
  expect actions(plan_for(night, [("b", :hold)])) == "leave hold* blocked*"
  expect actions(plan_for(night, [("b", :rerun)])) == "leave rerun rerun!"
}

test "a hold blocks a later cause's rerun, but not its use of yesterday's data" {
  night = night_of(["failed a,1,safe,,,x", "ok b,1,safe,,x,y", "failed c,1,safe,,y,"])
  expect actions(plan_for(night, [("a", :hold), ("c", :rerun)])) == "hold blocked* blocked"
  expect actions(plan_for(night, [("a", :hold), ("c", :yesterday)])) == "hold blocked* restore*"
}

test "a job starts when its slowest feeder finishes" {
  night = night_of([
    "failed slow,30,safe,,,x",
    "failed join,5,safe,,x z,",
    "failed quick,0,safe,,,y",
    "failed middle,10,safe,,y,z",
  ])
  plan = plan_for(night, [("slow", :rerun), ("quick", :rerun)])
  expect names_of(night, plan.order) == "slow quick middle join"
  expect plan.order.map(id => plan.steps[id].finish) == [30, 0, 10, 35] and plan.minutes() == 35
  expect plan_for(night, [("slow", :yesterday), ("quick", :rerun)]).minutes() == 15
}

// What the operator is told of a job's attempts, on each page and on the checklist.
import ./desk { desk_for }
import ./shown { label }

test "a job that ran early has its success in its dialog, but not under NOT TO BE RUN" {
  var desk = desk_for(
    ["extract,30,safe,,,policies", "print,10,unsafe,07:30,policies,"],
    ["00:30 extract started", "00:50 print started", "01:00 extract ok", "01:10 print ok"],
  )

  _ = desk.press("rw2c")
  expect desk.entry("print") == "- print {label}: unsafe to repeat, and not confirmed."
  expect desk.box("Run print again?").contains("It already succeeded at 01:10.")
}

test "this morning's failure is told before last night's, except on an unconfirmed entry" {
  var desk = desk_for(["pay,10,unsafe,07:00,,"], ["01:00 pay failed disk full"], columns: 120)
  (morning, night) = ("Its rerun was marked failed at 06:00.", "Last night it failed: disk full")
  _ = desk.press("r2cY3f1w")
  expect desk.box("pay").ends_with("pay: {morning} {night}")
  expect desk.entry("pay") == "- pay: undecided. {morning} {night}."
  _ = desk.press("r2w")
  expect desk.box("pay").starts_with("pay is marked unsafe to repeat. {morning} {night}.")
  expect desk.entry("pay") == "- pay: unsafe to repeat, and not confirmed."
  _ = desk.press("cYw")
  expect desk.saved.contains("""
    [ ] 1. rerun pay  06:00-06:10
           {morning}
           {night}
           UNSAFE TO REPEAT. The operator has confirmed this run.


    """)
}

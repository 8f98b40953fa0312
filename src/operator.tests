// A generated operator, who decides and changes her mind. What she has decided is tracked here from
// the rules in NOTES.md, apart from the program's own record of it.
import ./app { App }
import ./decisions { Answer, Choice }
import ./generated { Model, SampleNight, number_of, read_night }
import ./samples { app_at_six }

// Each number picks a row of the queue, or of the list of unsafe jobs.
pub type Move =
  | choose(u8, Choice)
  | confirm(u8)
  | keep(u8)
  | withdraw(u8)
  | unfold(u8)
  // These two deal with all that are open, so that she gets deep into a night in a few moves.
  | choose_all([Choice; 7])
  | answer_all([Answer; 7])

pub data Moves { first_choices: [Choice; 7], first_answers: [Answer; 7], changes: [Move; 8] }

pub fn Moves.list(self) -> List<Move> {
  var moves: List<Move> = [:choose_all(@first_choices), :answer_all(@first_answers)]
  moves.extend(@changes)
  moves
}

pub type Operator {
  pub readonly model: Model,
  pub readonly app: App,
  // These go by the model's numbers.
  pub readonly choices: Map<Int, Choice> = Map(),
  pub readonly answers: Map<Int, Answer> = Map(),
}

pub fn Operator.new(samples: SampleNight) -> Operator {
  Operator { model: Model.new(samples), app: app_at_six(read_night(samples)) }
}

pub fn Operator.make(edit self, move: Move) {
  (rows, asked) = (@app.rows.size, @app.unsafe_jobs.size)
  match move {
    :choose(pick, choice) => if rows > 0 { @choose(pick % rows, choice) }
    :confirm(pick) => if asked > 0 { @answer(pick % asked, :confirmed) }
    :keep(pick) => if asked > 0 { @answer(pick % asked, :keep) }
    :withdraw(pick) => if asked > 0 { @withdraw(pick % asked) }
    :unfold(pick) => if rows > 0 {
      @app.select_row(pick % rows)
      @app.toggle_fold()
    }
    :choose_all(choices) => for row in 0..rows {
      if not @choices.has(@cause_at(row)) { @choose(row, choices[@cause_at(row)]) }
    }
    :answer_all(answers) => while @first_unanswered() is some(row) {
      @answer(row, answers[@unsafe_job_at(row)])
    }
  }
}

// Makes this choice for the selected cause, and then does what a preview supposes. She reruns the
// undecided causes, repeats the answers that this didn't withdraw, and confirms the rest.
pub fn Operator.go_ahead(edit self, choice: Choice) {
  @choose(@app.selected_row, choice)
  var answers: [Answer; 7] = [:confirmed; 7]
  for job, answer in @answers { answers[job] = answer }
  @make(:choose_all([:rerun; 7]))
  @make(:answer_all(answers))
}

pub fn Operator.cause_at(self, row: Size) -> Int {
  number_of(@app.night.jobs[@app.rows[row].cause.job].name)
}

fn Operator.unsafe_job_at(self, row: Size) -> Int {
  number_of(@app.night.jobs[@app.unsafe_jobs[row]].name)
}

fn Operator.first_unanswered(self) -> Size? {
  for row in 0..@app.unsafe_jobs.size {
    if not @answers.has(@unsafe_job_at(row)) { return row }
  }

  none
}

fn Operator.choose(edit self, row: Size, choice: Choice) {
  cause = @cause_at(row)
  if @choices.get(cause) != choice { @forget_answers_from(cause) }
  @choices[cause] = choice
  @app.select_row(row)
  @app.choose(choice)
}

// The screen offers to keep a result only if there is one, so otherwise she confirms.
fn Operator.answer(edit self, row: Size, wanted: Answer) {
  job = @unsafe_job_at(row)
  answer: Answer = if @model.has_result(job) { wanted } else { :confirmed }
  if @answers.get(job) != answer { @forget_answers_from(job) }
  @answers[job] = answer
  @app.select_unsafe(row)
  match answer {
    :keep => @app.keep()
    :confirmed => {
      @app.ask_to_confirm()
      @app.confirm()
    }
  }
}

fn Operator.withdraw(edit self, row: Size) {
  @forget_answers_from(@unsafe_job_at(row))
  @app.select_unsafe(row)
  @app.withdraw()
}

fn Operator.forget_answers_from(edit self, source: Int) {
  for job in @model.numbers() {
    if job == source or @model.leads_to(source, job, _ => true) { _ = @answers.swap_remove(job) }
  }
}

// Generated moves of an operator who decides and changes her mind, but marks no step.
import ./decisions { Answer, Choice }
import ./operator { Operator, picked }

// Each number picks a row of the queue, or one of the unsafe jobs that she's asked about.
pub type Move =
  | choose(u8, Choice)
  | confirm(u8)
  | keep(u8)
  | withdraw(u8)
  | unfold(u8)
  // These two deal with all that are open, so that she gets deep into a night in a few moves.
  | choose_all([Choice; 7])
  | answer_all([Answer; 7])

pub data DecisionMoves {
  first_choices: [Choice; 7],
  first_answers: [Answer; 7],
  changes: [Move; 8],
}

pub fn DecisionMoves.list(self) -> List<Move> {
  var moves: List<Move> = [:choose_all(@first_choices), :answer_all(@first_answers)]
  moves.extend(@changes)
  moves
}

pub fn make(edit her: Operator, move: Move) {
  rows = her.app.rows.size
  match move {
    :choose(pick, choice) => if rows > 0 { her.choose_on_row(pick % rows, choice) }
    :confirm(pick) => her.answer(picked(her.asked(), pick) else return, :confirmed)
    :keep(pick) => her.answer(picked(her.asked(), pick) else return, :keep)
    :withdraw(pick) => her.answer(picked(her.asked(), pick) else return, none)
    :unfold(pick) => if rows > 0 { her.toggle_fold(pick % rows) }
    :choose_all(choices) => her.choose_all(choices)
    :answer_all(answers) => her.answer_all(answers)
  }
}

// Generated moves of an operator who carries the recovery out. Besides deciding, she marks and
// restarts steps, takes marks back, waits and resumes.
import ./decisions { Answer, Choice }
import ./morning { MarkKind }
import ./operator { Operator, picked }

// Each number picks one of the causes, unsafe jobs or steps, whether or not the move is allowed.
pub type Move =
  | choose(u8, Choice)
  | answer(u8, Answer?)
  | mark(u8, MarkKind)
  | mark_ready(u8, MarkKind)
  | undo
  | wait
  | resume
  // These get her deep into a morning in a few moves.
  | decide_all([Bool; 7])
  | finish(u8)

pub data MorningMoves { first_choices: [Bool; 7], first_steps: u8, later: [Move; 24] }

pub fn MorningMoves.list(self) -> List<Move> {
  var moves: List<Move> = [:decide_all(@first_choices), :finish(@first_steps)]
  moves.extend(@later)
  moves
}

pub fn make(edit her: Operator, move: Move) {
  match move {
    :choose(pick, choice) => her.choose(picked(her.causes(), pick) else return, choice)
    :answer(pick, answer) => her.answer(picked(her.asked(), pick) else return, answer)
    :mark(pick, kind) => her.mark(picked(her.steps(), pick) else return, kind)
    :mark_ready(pick, kind) => her.mark(picked(her.ready(), pick) else return, kind)
    :undo => her.undo()
    :wait => her.wait_a_minute()
    :resume => her.resume()
    :decide_all(is_rerun) => {
      her.choose_all(is_rerun.map(wanted => if wanted { Choice.rerun } else { :yesterday }))
      her.answer_all(is_rerun.map(wanted => if wanted { Answer.confirmed } else { :keep }))
    }
    :finish(count) => for _ in 0..count % 8 { her.mark(her.ready().first() else return, :done) }
  }
}

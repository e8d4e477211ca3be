// The record of how a tangle was made, which is what guarantees its answer.
import ./diagram { Diagram }
import ./known { Origin }
import ./moves { Move, apply }

// `stages[n]` is the cord after its first n moves.
pub type History {
  pub readonly origin: Origin,
  pub readonly moves: List<Move>,
  pub readonly stages: List<Diagram>,
}
  claim @stages.size == @moves.size + 1 and @stages[0] == @origin.diagram()
  claim every n in 0..@moves.size { apply(@stages[n], @moves[n]) == @stages[n + 1] }

pub fn History.new(origin: Origin) -> History {
  claim result.origin == origin and result.moves.is_empty()

  History { origin, moves: [], stages: [origin.diagram()] }
}

pub fn History.diagram(self) -> read Diagram { @stages[@moves.size] }

// The answer is never worked out from the tangle. It's whatever the cord began as.
pub fn History.is_knotted(self) -> Bool { @origin != :plain }

// Returns false, and records nothing, if a real cord couldn't make the move.
pub fn History.record(edit self, move: Move) -> Bool {
  claim result == (apply(old @diagram(), move) is not none)
  claim @origin == old @origin
  claim @moves == if result { old @moves + [move] } else { old @moves }

  next = apply(@diagram(), move) else return false
  @moves.push(move)
  @stages.push(next)
  true
}

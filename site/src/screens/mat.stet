// The mat, with one cord on it or a pair.
import ../game/rounds { Puzzle }
import ../pictures/earphones { Earphones }
import ../tangles/cord { Cord }

pub view Mat(puzzle: Puzzle, undone: Int = 0) {
  <div class="mat">
    if puzzle.is_pair {
      <Place cord={puzzle.cord()} letter="A" undone={undone}/>
      <Place cord={puzzle.twin()} letter="B" undone={undone}/>
    } else {
      <Place cord={puzzle.cord()} letter="" undone={undone}/>
    }
  </div>
}

view Place(cord: Cord, letter: Str, undone: Int) {
  <div class="place">
    if letter != "" { <b class="letter">{letter}</b> }
    <div class="picture">
      <Earphones cord={cord} label={"Earphone cord {letter}".trim()} undone={undone}/>
    </div>
  </div>
}

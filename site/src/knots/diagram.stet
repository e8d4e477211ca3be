// A diagram says how a cord crosses itself, and nothing about its shape. Follow the cord from the
// plug to the earbuds, and write down a pass each time that it goes through a crossing.

// `partner` is the position of the other pass through the same crossing.
pub data Pass { partner: Int, is_over: Bool }

pub type Diagram { pub readonly passes: List<Pass> }
  // Exactly two strands meet at each crossing, and just one of them is on top.
  claim are_paired(@passes)

pub fn are_paired(passes: [Pass]) -> Bool {
  for at, pass in passes {
    other = passes.get(pass.partner) else return false
    if other.partner != at or other.is_over == pass.is_over { return false }
  }

  true
}

pub fn Diagram.plain() -> Diagram { Diagram { passes: [] } }

pub fn Diagram.of(take passes: List<Pass>) -> Diagram? {
  if are_paired(passes) { Diagram { passes } } else { none }
}

pub fn Diagram.crossing_count(self) -> Int { @passes.size / 2 }

// What a silhouette would show: which passes meet, but not which is on top.
pub fn Diagram.outline(self) -> List<Int> { @passes.map(pass => pass.partner) }

pub fn Diagram.mirrored(self) -> Diagram {
  Diagram { passes: @passes.map(pass => Pass { ..pass, is_over: not pass.is_over }) }
}

// Changes which strand is on top at one crossing. No real cord can do that, so it isn't a move.
pub fn Diagram.with_switch(self, switched: Int) -> Diagram {
  passes = List.filled_by(@passes.size, at => {
    pass = @passes[at]
    Pass { ..pass, is_over: pass.is_over != (at == switched or pass.partner == switched) }
  })

  Diagram { passes }
}

// Adds a crossing whose passes end up at `first` and `second`.
pub fn Diagram.with_crossing(self, first: Int, second: Int, is_first_over: Bool) -> Diagram {
  require 0 <= first < second < @passes.size + 2

  passes = List.filled_by(@passes.size + 2, at => {
    if at == first { return Pass { partner: second, is_over: is_first_over } }
    if at == second { return Pass { partner: first, is_over: not is_first_over } }
    pass = @passes[closed_up(at, first, second)]
    Pass { ..pass, partner: spread_out(pass.partner, first, second) }
  })

  Diagram { passes }
}

// Takes out the crossing whose earlier pass is at `first`.
pub fn Diagram.without_crossing(self, first: Int) -> Diagram {
  require 0 <= first < @passes.size and first < @passes[first].partner

  second = @passes[first].partner
  passes = List.filled_by(@passes.size - 2, at => {
    pass = @passes[spread_out(at, first, second)]
    Pass { ..pass, partner: closed_up(pass.partner, first, second) }
  })

  Diagram { passes }
}

// Has the cord reach the passes at `first` and `first + 1` in the other order.
pub fn Diagram.with_swap(self, first: Int) -> Diagram {
  require 0 <= first < @passes.size - 1

  passes = List.filled_by(@passes.size, at => {
    pass = @passes[swapped(at, first)]
    Pass { ..pass, partner: swapped(pass.partner, first) }
  })

  Diagram { passes }
}

// Where a pass goes when two more are put in, at `first` and `second`.
pub fn spread_out(at: Int, first: Int, second: Int) -> Int {
  if at < first { at } else if at + 1 < second { at + 1 } else { at + 2 }
}

// Where a pass goes when those at `first` and `second` are taken out.
pub fn closed_up(at: Int, first: Int, second: Int) -> Int {
  if at < first { at } else if at < second { at - 1 } else { at - 2 }
}

pub fn swapped(at: Int, first: Int) -> Int {
  if at == first { first + 1 } else if at == first + 1 { first } else { at }
}

// Reads a diagram in which each crossing has a letter: a capital where the cord goes over, and a
// small one where it goes under. The overhand knot is "AbCaBc".
pub fn Diagram.parse(code: Str) -> Diagram? {
  var passes = List<Pass>()
  for letter in code.bytes {
    partner = try code.bytes.find(letter ^ 0x20)
    passes.push(Pass { partner, is_over: letter is 'A'..='Z' })
  }

  Diagram.of(passes)
}

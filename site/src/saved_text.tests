// What the page keeps in the browser, as the page tests spell it. They don't ask the page's own
// code, so that a change to a key or to the text can't pass unseen.
import ./tangles/loops { Loop }

pub const record_slot = "knot-or-no-knot"
pub const levels_slot = "knot-or-no-knot-levels"

// A record that has counts for one kind of loop.
pub fn saved_record(best: Int, kind: Loop, seen: Int, mistaken: Int, played: [Int]) -> Text {
  `{"best_score":BEST,"tallies":[["KIND",{"seen":SEEN,"mistaken":MISTAKEN}]],"played":[GAMES]}`
    .replace("BEST", "{best}")
    .replace("KIND", kind.name)
    .replace("SEEN", "{seen}")
    .replace("MISTAKEN", "{mistaken}")
    .replace("GAMES", played.map(number => "{number}").join(","))
}

pub fn saved_level(kind: Loop, level: Int) -> Text {
  form = `{"standings":[["KIND",{"level":LEVEL,"is_mastered":false}]]}`
  form.replace("KIND", kind.name).replace("LEVEL", "{level}")
}

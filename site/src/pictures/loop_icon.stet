// A small picture of each kind of loop.
import ../tangles/loops { Loop }

// The strokes are drawn in order, so a later one lies on top of an earlier one.
table strokes(kind: Loop) -> List<Text> {
  :curl  => ["M6,52C30,52 54,40 54,25C54,16 48,11 40,11", "M40,11C32,11 26,16 26,25C26,40 50,52 74,52"]
  :twist => ["M6,57C26,57 50,50 50,38", "M74,57C54,57 30,50 30,38C30,26 50,26 50,14Q50,5 40,5", "M50,38C50,26 30,26 30,14Q30,5 40,5"]
  :fold  => ["M6,30H74", "M8,56C24,56 29,50 29,40V18C29,4 51,4 51,18V40C51,50 56,56 72,56"]
  :coil  => ["M4,25H76", "M6,57C36,57 62,44 62,25C62,12 52,5 40,5", "M40,5C28,5 18,12 18,25C18,44 44,57 74,57"]
  :slip  => ["M29,32V15C29,1 51,1 51,15V32", "M6,22H74M6,41H74", "M8,58C24,58 29,54 29,46V31M72,58C56,58 51,54 51,46V31"]
}

pub view LoopIcon(kind: Loop) {
  <svg viewBox="0 0 80 64" aria-hidden="true">
    for n, stroke in strokes(kind) key n {
      <path class="edge" d={stroke}/>
      <path class="wire" d={stroke}/>
    }
  </svg>
}

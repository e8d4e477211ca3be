// Tangling can take a moment, so it's done in a worker, and the page goes on drawing meanwhile.
import worker
import ./game/rounds { Puzzle }

// A worker gives nothing if its script couldn't be loaded, as when the network has gone. The page
// then deals the same puzzle itself, since a short stall is better than no cord.
pub fn in_worker(deal: pure fn() -> Puzzle uses nothing) -> Puzzle {
  dealt = await worker.run(deal)
  dealt else deal()
}

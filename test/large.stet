// Packs large meshes in a built program, which has the vector code and the threads that the .tests
// files don't use. Each module in large/ checks one thing.

import ./large/fast_planners
import ./large/least_weight
import ./large/recorded
import ./large/reductions
import ./large/refusals

fn main() {
  recorded.check_all()
  fast_planners.check_all()
  least_weight.check_all()
  reductions.check_all()
  refusals.check_all()
}

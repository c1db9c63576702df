// The stretches in which too few people are left to run the stations.
import ../../share/shortage { Shortage }
import ./wording

// `opening` begins each line, as in "The kitchen is".
pub view Shortages(opening: Str, stretches: [Shortage]) {
  if stretches.is_empty() { return }
  <div class="alert danger shortages" role="status">
    <div>
      for stretch in stretches key stretch.end.minute {
        <p>"{opening} short by {stretch.missing} {wording.during(stretch)}."</p>
      }
    </div>
  </div>
}

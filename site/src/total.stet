// A player's points, as a game's scores and the running score both show them.
import ./words

pub view Total(points: Int) {
  <strong class="total" class.below-zero={points < 0}>{words.points(points)}</strong>
}

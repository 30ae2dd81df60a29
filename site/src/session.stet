// The game that's being played, and its clock.
import ./play/game { Game }
import ./play/pilot
import ./scene/poses { at_rest, follow }

const minutes_a_second = 20.0

pub var game = Game(1)

// The rules move a minute at a time. This runs smoothly in between, for the picture.
pub var minutes = 0.0
pub var poses = at_rest(@game.traffic.vessels)

pub fn advance(seconds: F64) {
  if @game.is_over() { return }
  @minutes += seconds * minutes_a_second
  while F64(@game.traffic.now + 1) <= @minutes and not @game.is_over() {
    pilot.steer(edit @game, _ => true)
    @game.tick()
  }

  follow(edit @poses, @game.traffic.vessels, F32(@minutes), F32(seconds * minutes_a_second))
}

// Plays a room's recorded solution on the board. The player's attempt waits meanwhile.
import ./attempts { Attempt }
import ./effects
import ./rooms { Room }

const step_time = 280ms
const pause = 900ms

// The solution, as far as it has been shown.
pub var attempt: Attempt? = none

// Whose solution that is. It's noted as it begins, since another tab may keep a way meanwhile.
pub var is_own_way = false

pub live is_running = @attempt is not none

pub action start(room: Room, is_own_way: Bool) {
  restart if running

  @is_own_way = is_own_way
  var played = Attempt(room.floor, room.start)
  @attempt = played
  await sleep(pause)
  for direction in room.solution {
    chain = played.step(direction)
    @attempt = played
    effects.show(chain)
    await sleep(if chain.links.is_empty() { step_time } else { pause })
  }

  await sleep(pause)
  stop()
}

pub fn stop() {
  @attempt = none
  effects.forget_shove()
  start.stop()
}

// Whether people are using the computers, and how fast the worker may then go.
import ./config { Config, Speed }

// A count runs out, so that one that was left at closing time can't slow the whole night.
pub data Room { people: Size = 0, until: Moment = Moment.epoch() }

// Returns none if the worker has to wait.
pub fn Room.speed_at(self, config: Config, moment: Moment) -> Speed? {
  claim if result is some(speed) { speed <= config.speed.bytes }

  // The speed is just what the settings say, and the worker only waits if that's nothing.
  claim (result else 0)
    == if @people < config.busy_people or @until <= moment {
      config.speed.bytes
    } else if config.busy_speed is some(chosen) {
      min(chosen.bytes, config.speed.bytes)
    } else {
      config.speed.bytes / 5
    }

  is_busy = @people >= config.busy_people and moment < @until
  if is_busy { Speed.of(config.speed_when_busy()) } else { config.speed.bytes }
}

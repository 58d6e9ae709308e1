// The state that all connections share, and what each command does to it. A change runs on a draft,
// so if it fails or panics, the state stays as it was and the other connections carry on.
import shared_state { SharedState }
import ./plant { Plant }
import ./protocol { Command }

pub shared port Shared = SharedState<Simulator>

pub data Simulator { plant: Plant = Plant.new() }

// Returns the lines of the reply.
pub fn Simulator.run(edit self, command: Command) -> List<Text> {
  match command {
    :advance(minutes) => {
      @plant.advance(minutes)
      return ["clock minute={@plant.now}"]
    }
  }
}

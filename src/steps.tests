// The steps that random exercises are made of, and the command that each stands for. A test picks
// the steps that bring out its hard cases with a `where`, and their unit of time with a `Length`.
import ./cable { Cable }
import ./calendar { Span }
import ./faults { Fault }
import ./fixtures { LoopName }
import ./protocol { Command }
import ./tank { Setpoint }
import ./units { degree }
import ./water_loop { Flow, LeakRate }
import ./weather { Air }

// Every loop has these two stretches.
pub table Place | stretch_name: Str {
  feed          | "feed"
  back          | "return"
}

pub trait Length { minutes(self) -> Span }

pub data Minutes { count: Span }

pub Minutes is Length {
  fn minutes(self) -> Span { @count }
}

// Times that fall on the half hour often tie with each other, as a fault does with a restart.
pub data HalfHours<most> { count: Int where 1 <= it <= most }

pub HalfHours<most> is Length {
  fn minutes(self) -> Span { @count * 30 }
}

// A long stop can outlast a lull, but not a storm or a gale.
pub type Sky = storm | gale | winter | lull

pub table weather_for(sky: Sky) -> Fault {
  :storm  => :steady_weather(Air { temperature: -60 * degree, wind_kph: 100 })
  :gale   => :steady_weather(Air { temperature: -55 * degree, wind_kph: 60 })
  :winter => :made_up_weather(1)
  :lull   => :steady_weather(Air { temperature: -10 * degree, wind_kph: 0 })
}

pub type Step<L> =
  | pump(LoopName, Flow)
  | stop(LoopName, L)
  | start(LoopName)
  | boiler(Setpoint?)
  | cables(LoopName, Place?, Cable)
  | leak(LoopName, Place, LeakRate)
  | trip(LoopName, L)
  | advance(u8)
  | weather(Air)
  | seed(Int)
  // These set up what chance would seldom bring.
  | thaw
  | sky(Sky)
  | cancel_first

// A command with any arguments at all.
pub type AnyStep = Step<Minutes> where it is not :thaw | :sky(_) | :cancel_first

pub fn command_for<L: Length>(step: Step<L>) -> Command {
  match step {
    :pump(which, flow) => :pump(which.name, flow)
    :stop(which, length) => :stop(which.name, length.minutes())
    :start(which) => :start(which.name)
    :boiler(setpoint) => :boiler(setpoint)
    :cables(which, none, cable) => :cables(which.name, none, cable)
    :cables(which, some(place), cable) => :cables(which.name, place.stretch_name, cable)
    :leak(which, place, rate) => :fault(:leak(which.name, place.stretch_name, rate))
    :trip(which, length) => :fault(:trip(which.name, length.minutes()))
    :advance(minutes) => :advance(Int(minutes) + 1)
    :weather(air) => :fault(:steady_weather(air))
    :seed(seed) => :fault(:made_up_weather(seed))
    :thaw => :fault(:steady_weather(Air { temperature: 30 * degree, wind_kph: 100 }))
    :sky(sky) => :fault(weather_for(sky))
    :cancel_first => panic("only a schedule knows which fault is first")
  }
}

pub fn fault_for<L: Length>(step: Step<L>) -> Fault {
  :fault(fault) = command_for(step) else panic("this step isn't a fault")
  fault
}

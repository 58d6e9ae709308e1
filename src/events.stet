// The log of what has happened in an exercise, for going over afterward.
import ./calendar { Minute }
import ./changes { Change }
import ./plant { Plant }
import ./refusal { Refusal }

const max_kept = 1_000

// `words` are a command's, as they were sent.
pub type Happening =
  | operator(words: Text, warned_loops: List<Text>)
  | fault(words: Text, refusal: Refusal?)
  | change(Change)

pub data Event { number: Int, minute: Minute, happening: Happening }

pub type EventLog {
  pub readonly count: Size = 0,           // of all events, including those that were dropped
  pub readonly latest: List<Event> = [],  // oldest first
}

pub fn EventLog.new() -> EventLog { EventLog {} }

pub fn EventLog.record(edit self, minute: Minute, take happening: Happening) {
  if @latest.size == max_kept { _ = @latest.remove(0) }
  @count += 1
  @latest.push(Event { number: @count, minute, happening })
}

// The events that are numbered above `number`, and are still kept.
pub fn EventLog.since(self, number: Int) -> [Event] { @latest.last_items(max(@count - number, 0)) }

pub fn Event.line(self, plant: Plant) -> Text {
  "event n={@number} minute={@minute} kind={@happening.details(plant)}"
}

fn Happening.details(self, plant: Plant) -> Text {
  match self {
    :operator(words, []) => "operator warned=none command={words}"
    :operator(words, names) => "operator warned={names.join(",")} command={words}"
    :fault(words, none) => "fault result=ok command={words}"
    :fault(words, some(refusal)) => "fault result={refusal.name} command={words}"
    :change(change) => change.details(plant)
  }
}

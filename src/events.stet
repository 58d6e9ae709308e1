// The log of what has happened in an exercise, for going over afterward.
import ./calendar { Minute }
import ./changes { Change }
import ./plant { Plant }
import ./refusal { Refusal }

const max_kept = 1_000

// `words` are a command's, as they were sent.
pub type Happening =
  | operator(words: Text, warned_loops: List<Text>)
  | fault(words: Text, refusal: Refusal?)
  | change(Change)

pub data Event { number: Int, minute: Minute, happening: Happening }

pub type EventLog {
  pub readonly count: Size = 0,  // of all events, including those that were dropped
  pub readonly latest: List<Event> = [],  // oldest first
  pub readonly history: ProofOnly<List<Event>> = proof_only([]),  // every event, for the claims
}
  claim @count == @history.size and every i, event in @history { event.number == i + 1 }
  claim identical(@latest, @history[max(@count - 1_000, 0)..])

// How many times that loop has been logged as freezing, and as thawing.
pub spec fn EventLog.freezes(self, loop_index: Int) -> Int {
  @history.count(event => event.happening is :change(change) and change.is_freeze_of(loop_index))
}

pub spec fn EventLog.thaws(self, loop_index: Int) -> Int {
  @history.count(event => event.happening is :change(change) and change.is_thaw_of(loop_index))
}

// All of `before` is still here, and anything after it is logged at that minute.
pub spec fn EventLog.continues(self, before: EventLog, minute: Minute) -> Bool {
  @count >= before.count
    and identical(@history[..before.count], before.history)
    and every i in before.count..@count { @history[i].minute == minute }
}

pub fn EventLog.new() -> EventLog { EventLog {} }

pub fn EventLog.record(edit self, minute: Minute, take happening: Happening) {
  claim identical(
    @history,
    old @history + [Event { number: @count, minute, happening: old happening }],
  )

  if @latest.size == max_kept { _ = @latest.remove(0) }
  @count += 1
  event = Event { number: @count, minute, happening }
  @history = proof_only(@history + [event])
  @latest.push(event)
}

pub fn EventLog.record_changes(edit self, minute: Minute, found: [Change]) {
  claim @continues(old self, minute)
  claim every i: Int {
    @freezes(i) == (old self).freezes(i) + found.count(change => change.is_freeze_of(i))
      and @thaws(i) == (old self).thaws(i) + found.count(change => change.is_thaw_of(i))
  }

  for change in found { @record(minute, :change(change)) }
}

// The events that are numbered above `number`, and are still kept.
pub fn EventLog.since(self, number: Int) -> [Event] {
  claim identical(result, @history[min(max(max(number, @count - 1_000), 0), @count)..])

  @latest.last_items(max(@count - number, 0))
}

pub fn Event.line(self, plant: Plant) -> Text {
  "event n={@number} minute={@minute} kind={@happening.details(plant)}"
}

fn Happening.details(self, plant: Plant) -> Text {
  match self {
    :operator(words, []) => "operator warned=none command={words}"
    :operator(words, names) => "operator warned={names.join(",")} command={words}"
    :fault(words, none) => "fault result=ok command={words}"
    :fault(words, some(refusal)) => "fault result={refusal.name} command={words}"
    :change(change) => change.details(plant)
  }
}

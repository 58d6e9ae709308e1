// The waiting faults: those that are upcoming, and any weather that's held until no pump is
// stopped. They're kept apart from the plant, so nothing that predicts the plant can know of them.
import ./calendar { Minute }
import ./faults { Fault }
import ./refusal { Refusal }

const max_waiting = 100

// `words` are the fault's, as they were sent.
pub data Scheduled { id: Int, minute: Minute, fault: Fault, words: Text }

pub fn Scheduled.line(self) -> Text { "fault id={@id} minute={@minute} command={@words}" }

pub type Schedule {
  pub readonly last_id: Size = 0,
  pub readonly upcoming: List<Scheduled> = [],  // faults for later minutes, in order of id
  pub readonly held: Scheduled? = none,         // weather that a stop refused in its minute
}
  claim @waiting_count() <= 100
  claim if @held is some(storm) { storm.fault.is_weather() }
  // No id is used twice.
  claim every each in @upcoming { 1 <= each.id <= @last_id }
  claim every i in 0..@upcoming.size {
    every j in 0..i { @upcoming[j].id < @upcoming[i].id }
  }

pub spec fn Schedule.has_none_due_by(self, minute: Int) -> Bool {
  every each in @upcoming { each.minute > minute }
}

pub fn Schedule.new() -> Schedule { Schedule {} }

// All the waiting faults, by minute and then id. Held weather's minute has passed, so it's first.
pub fn Schedule.waiting(self) -> List<Scheduled> {
  in_order = @upcoming.sorted_by(each => (each.minute, each.id))
  if @held is some(storm) { [storm] + in_order } else { in_order }
}

pub fn Schedule.waiting_count(self) -> Int {
  @upcoming.size + if @held is none { 0 } else { 1 }
}

pub fn Schedule.add(edit self, now: Minute, minute: Int, fault: Fault, words: Str) -> Scheduled
    fails Refusal {
  if minute <= now { fail Refusal.too_late }
  if @waiting_count() >= max_waiting { fail Refusal.schedule_full }
  @last_id += 1
  added = Scheduled { id: @last_id, minute, fault, words }
  @upcoming.push(added)
  added
}

pub fn Schedule.cancel(edit self, id: Int) fails Refusal {
  if @held?.id == id {
    @held = none
  } else if not @upcoming.any(each => each.id == id) {
    fail Refusal.no_such_fault
  }

  @upcoming.retain(each => each.id != id)
}

// Removes the faults to carry out in that minute, and returns them in order: the held weather if no
// pump is stopped, and then that minute's own, by id.
pub fn Schedule.take_due(edit self, now: Minute, has_stopped_pump: Bool) -> List<Scheduled> {
  due = @upcoming.filter(each => each.minute == now)
  @upcoming.retain(each => each.minute != now)
  if not has_stopped_pump and @held.take() is some(storm) { [storm] + due } else { due }
}

// Puts back weather that fell due and was refused. It replaces any that was held.
pub fn Schedule.hold(edit self, storm: Scheduled) {
  proved require storm.fault.is_weather(), @upcoming.size < max_waiting

  @held = storm
}

pub fn Schedule.drop_held(edit self) { @held = none }

// The faults that are waiting for their minute. They're kept apart from the plant, so nothing that
// predicts the plant can know of them.
import ./calendar { Minute }
import ./faults { Fault }
import ./refusal { Refusal }

const max_waiting = 100

// `words` are the fault's, as they were sent.
pub data Scheduled { id: Int, minute: Minute, fault: Fault, words: Text }

pub fn Scheduled.line(self) -> Text { "fault id={@id} minute={@minute} command={@words}" }

pub type Schedule {
  pub readonly last_id: Size = 0,
  pub readonly waiting: List<Scheduled> = [],  // in order of id
}
  claim @waiting.size <= 100
  // No id is used twice.
  claim every each in @waiting { 1 <= each.id <= @last_id }
  claim every i in 0..@waiting.size {
    every j in 0..i { @waiting[j].id < @waiting[i].id }
  }

pub spec fn Schedule.has_none_due_by(self, minute: Int) -> Bool {
  every each in @waiting { each.minute > minute }
}

pub fn Schedule.new() -> Schedule { Schedule {} }

pub fn Schedule.add(edit self, now: Minute, minute: Int, fault: Fault, words: Str) -> Scheduled
    fails Refusal {
  if minute <= now { fail Refusal.too_late }
  if @waiting.size >= max_waiting { fail Refusal.schedule_full }
  @last_id += 1
  added = Scheduled { id: @last_id, minute, fault, words }
  @waiting.push(added)
  added
}

pub fn Schedule.cancel(edit self, id: Int) fails Refusal {
  if not @waiting.any(each => each.id == id) { fail Refusal.no_such_fault }
  @waiting.retain(each => each.id != id)
}

// Removes the faults for that minute, and returns them in order of id.
pub fn Schedule.take_due(edit self, now: Minute) -> List<Scheduled> {
  due = @waiting.filter(each => each.minute == now)
  @waiting.retain(each => each.minute != now)
  due
}

pub fn Schedule.in_order_due(self) -> List<Scheduled> {
  @waiting.sorted_by(each => (each.minute, each.id))
}

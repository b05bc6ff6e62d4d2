// The fair's hours, which say when each slot of the timetable is. Times are minutes after midnight.

pub const midnight = 24 * 60
const shortest_slot = 5

pub type SlotLength = Int where shortest_slot <= it <= 60, "Choose from 5 to 60 minutes."
pub type BreakLength = Int where 5 <= it <= 120, "Choose from 5 to 120 minutes."

// Slots are counted from 0. No hours have room in a day for more than these.
const most_slots = midnight / shortest_slot
pub type Slot = Int where 0 <= it < most_slots, "Choose a slot that ends by midnight."

// A time as it's typed. The browser's own field for one would often have a 12-hour clock.
pub data ClockTime { minutes: Int } where 0 <= minutes < midnight

pub ClockTime is Shown {
  fn text(self) -> Text { clock(@minutes) }
}

pub ClockTime is FromText {
  misfit = "must be a time on a 24-hour clock, such as 9:00 or 13:30"

  fn read(text: Str) -> ClockTime? {
    (before, some(after)) = text.trim().cut(':') else return none
    (hour, minute) = (try before.parse_digits(10), try after.parse_digits(10))
    if after.size != 2 or hour >= 24 or minute >= 60 { return none }
    ClockTime { minutes: hour * 60 + minute }
  }
}

// A day ends at 24:00. Only a break can run on into the next.
pub fn clock(minutes: Int) -> Text {
  hour = if minutes == midnight { 24 } else { minutes / 60 % 24 }
  "{hour}:{(minutes % 60).zero_pad(2)}"
}

pub data Break { start: ClockTime, length: BreakLength }

pub fn Break.end(self) -> Int { @start.minutes + @length }

pub data Hours {
  start: ClockTime = ClockTime { minutes: 9 * 60 },
  slot_length: SlotLength = 10,
  pause: Break? = none,
}

pub fn Hours.start_of(self, slot: Slot) -> Int {
  unbroken = @start.minutes + slot * @slot_length
  pause = @pause else return unbroken
  if pause.end() <= @start.minutes { return unbroken }

  slots_before = max(pause.start.minutes - @start.minutes, 0) / @slot_length
  if slot < slots_before { unbroken } else { pause.end() + (slot - slots_before) * @slot_length }
}

pub fn Hours.end_of(self, slot: Slot) -> Int { @start_of(slot) + @slot_length }

pub fn Hours.time_of(self, slot: Slot) -> Text { clock(@start_of(slot)) }

// Whether there's such a slot, and it ends by midnight.
pub fn Hours.has(self, slot: Int) -> Bool { 0 <= slot < most_slots and @end_of(slot) <= midnight }

pub fn Hours.slots(self) -> List<Slot> {
  List.filled_by(most_slots, slot => Slot(slot)).filter(slot => @has(slot))
}

// So someone with visits in two slots is never due in two places at once, or during the break.
pub proof fn slots_never_overlap(day: Hours, slot: Slot, later: Slot) {
  claim day.start_of(slot) >= day.start.minutes
  claim if slot < later { day.end_of(slot) <= day.start_of(later) }
  claim if day.pause is some(pause) {
    day.end_of(slot) <= pause.start.minutes
      or day.start_of(slot) >= pause.start.minutes + pause.length
  }
}

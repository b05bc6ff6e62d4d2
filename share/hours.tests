fn at(text: Str) -> ClockTime { ClockTime.read(text) else panic("that isn't a time") }

fn first_times(hours: Hours) -> Text { [0, 1, 2, 3].map(slot => hours.time_of(slot)).join(" ") }

fn with_break(start: Str) -> Hours {
  Hours { slot_length: 15, pause: Break { start: at(start), length: 20 } }
}

test "a slot that would overlap the break begins at its end" {
  expect first_times(Hours {}) == "9:00 9:10 9:20 9:30"
  expect first_times(with_break("9:40")) == "9:00 9:15 10:00 10:15"
  expect first_times(with_break("9:45")) == "9:00 9:15 9:30 10:05"
  expect first_times(with_break("8:50")) == "9:10 9:25 9:40 9:55"
  expect first_times(with_break(each("8:00", "8:40", "10:00"))) == "9:00 9:15 9:30 9:45"
}

test "the last slot may end at midnight, and no later" {
  expect Hours { start: at("23:20") }.slots() == [0, 1, 2, 3]
  expect Hours { start: at("23:21") }.slots() == [0, 1, 2]
  expect Hours { start: at("23:51") }.slots().is_empty()
  expect Hours { start: at("0:00"), slot_length: 5 }.slots().size == 288
  expect clock(midnight) == "24:00" and clock(midnight + 30) == "0:30"
}

test "times are read on a 24-hour clock" {
  expect at(each("9:05", "09:05", " 9:05 ")).minutes == 545 and "{at("13:30")}" == "13:30"
  expect ClockTime.read(each("", "9", "9:5", "9:60", "24:00", "-1:00", "1:00 pm", "9:00:00"))
    is none
}

test "the slots are those that are found by walking through the day" (hours: Hours) {
  var time = hours.start.minutes, starts = List<Int>()
  loop {
    if hours.pause is some(pause) {
      over = pause.start.minutes + pause.length
      if time < over and time + hours.slot_length > pause.start.minutes { time = over }
    }

    if time + hours.slot_length > 1440 { break }
    starts.push(time)
    time += hours.slot_length
  }

  expect hours.slots().map(slot => hours.start_of(slot)) == starts
}

test "a time on another day says which" {
  expect show(0) == "00:00"
  expect show(1439) == "23:59"
  expect show(1440) == "00:00+1"
  expect show(-1) == "23:59-1"
}

test "every time of the two days reads back" {
  for time in 0..2880 { expect WrittenTime.read(show(time)) == WrittenTime { time } }
}

expect WrittenTime.read("9:05") == WrittenTime { time: 545 }

test "anything else is refused" {
  text = each("", "18", "18:5", "24:00", "12:60", "-1:00", "18:30+2", "18:30+1+1", "6:30pm", ":30")
  expect WrittenTime.read(text) is none
}

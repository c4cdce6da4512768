test "every time of day reads back as it's printed" {
  for minutes in 0..24 * 60 { expect Time.read("{Time { minutes }}") == Time { minutes } }

  expect Time.read("09:05") == Time { minutes: 545 }
}

test "a time has to be HH:MM, from 00:00 to 23:59" {
  text = each("", "24:00", "12:60", "8:00", "08:0", "008:00", "0800", "08:00:00", "+8:00", "08:-0")
  expect Time.read(text) is none
}

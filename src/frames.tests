test "there are 75 frames to the second" {
  expect parse("00:00:74") == 74
  expect parse("00:01:00") == 75
  expect parse("1:2:3") == 4653
  expect format(4499) == "00:59:74"
  expect format(4500) == "01:00:00"
}

test "a long recording has more than 99 minutes" {
  expect parse("135:00:01") == 607_501
  expect format(607_501) == "135:00:01"
}

test "anything else is not a time" {
  text = each("", "1:2", "1:2:3:4", "00:60:00", "00:00:75", "-1:00:00", "0:+1:0", "0:1.5:0", "::")
  expect parse(text) is none
}

test "a time that is too large to count is refused" {
  expect parse(each("9223372036854775807:00:00", "99999999999999999999:00:00")) is none
}

test "a time reads back as it was written" (count: Frames) { expect parse(format(count)) == count }

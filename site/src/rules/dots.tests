expect [0, 1, 4, 30, 43].map(quarters => text(quarters)) == ["0", "¼", "1", "7½", "10¾"]
expect [0, 2, 4, 5].map(quarters => with_unit(quarters)) == ["0 dots", "½ dot", "1 dot", "1¼ dots"]

test "a length can be typed in several ways" {
  expect read(each("7½", "7 ½", "7 1/2", "7.5", " 7,50 ")) == 30
  expect read(each("¾", "3/4", ",75")) == 3
}

test "what isn't a whole number of quarters in range is refused" {
  expect read(each("", "seven", "7.3", "7.125", "-1", "200¼", "11/2", "½½")) is none
}

test "every length reads back as it's written" (length: Length) {
  expect read(text(length)) == length
}

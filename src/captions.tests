fn caption_of(count: Int, length: Int) -> Caption {
  Caption(List.filled_by(count, at => at.zero_pad(length)), "V1")
}

fn Caption.counts(self) -> List<Int> { @numbers.map(line => line.size) }

test "a vessel adds a line, which may be the widest" {
  plain = Caption(["301"], none)
  expect (plain.width, plain.height()) == (28, 10)

  named = Caption(["302", "301"], "陶".repeat(10))
  expect (named.width, named.height()) == (54, 14)
}

test "numbers take the fewest lines that the page allows, and share them evenly" {
  expect (caption_of(5, 16).counts(), caption_of(5, 16).width) == ([5], 184)
  expect caption_of(5, 17).counts() == [3, 2]
  expect caption_of(20, 3).counts() == [10, 10]
}

test "twenty numbers each get a full line if they need it" {
  caption = caption_of(20, each(45, 500))
  expect caption.counts() == List.filled(20, 1)
  expect caption.height() == 90
}

test "beyond 25 lines, the lines get longer and the caption no taller" {
  expect caption_of(250, 6).counts() == List.filled(25, 10)

  crowded = caption_of(1000, 6)
  expect (crowded.numbers.size, crowded.width, crowded.height()) == (48, 184, 110)
}

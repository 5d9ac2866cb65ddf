import ./samples { pattern_of }

fn read(text: Str) -> Pattern { read_pattern(text, pattern_of("3333", highest: 5)) }

test "a short pattern is repeated to an even loop" {
  expect ["3", "51", "531", " 7, 5, 3, 1 ", "97531", "1234567"].map(text => read(text).numbers())
    == ["33333333", "51515151", "531531531531", "75317531", "9753197531", "12345671234567"]
}

test "the balls are worked out, and the highest throw is raised if it has to be" {
  expect (read("97531").balls, read("97531").highest) == (5, 9)
  expect (read("1").balls, read("1").highest) == (1, 5)
}

test "each mistake is told apart" {
  for text in ["", " ", "b97531", "5-3-1", "(4,4)", "11 b"] { expect read(text) fails :not_digits }
  for text in ["11 1", "11,1", "10 8 6 4 2"] { expect read(text) fails :too_high }
  for text in ["123456789", "3".repeat(18)] { expect read(text) fails :too_long }
  expect read("532") fails :uneven(10, 3)
  expect read("3543") fails :uneven(15, 4)
  expect read("513") fails :collision(0, 1)
  expect read("0") fails :wrong_balls(0)
  expect read("97") fails :wrong_balls(8)
}

test "a typed pattern has to agree with the locks" {
  var current = pattern_of("531531531531", keys: List.filled(12, 10))
  current.toggle_lock(10)
  expect read_pattern("3", current).throws[10] == current.throws[10]
  expect read_pattern("441", current) fails :disturbs_lock(10)
  expect read_pattern("34512", current) fails :disturbs_lock(10)
}

test "any digits are either juggled as they're written, or refused" (digits: List<Beats>) {
  text = digits.map(digit => "{digit}").join("")
  pattern = read(text) catch _ { return }
  expect pattern.numbers() == text.repeat(pattern.length() / text.size)
}

// The numbers that she juggles, or else the complaint.
fn answer_to(text: Str) -> Text {
  pattern = read(text) catch mistake { return mistake.explain() }
  pattern.numbers()
}

test "spaces and commas change nothing, unless they set apart a number from 10 to 19" {
  (digits, gap, edge) = (each(1..=3), each(" ", ",", " ,  ", "\t"), each("", " ", ","))
  for number in 0..Int(10).pow(digits) {
    group = number.zero_pad(digits)
    writings: List<List<Text>> = [
      [group],
      [group, "1"],
      ["51", group],
      ["3", group, "3".repeat(17)],
    ]
    for groups in writings {
      answer = answer_to(edge + groups.join(gap) + edge)
      if groups.size > 1 and digits == 2 and 10 <= number <= 19 {
        expect answer.starts_with("She throws no higher than 9.")
      } else {
        expect answer == answer_to(groups.join("")) and not answer.starts_with("She throws")
      }
    }
  }
}

test "other groups of digits are read a digit at a time" {
  expect ["531 531", "5, 3, 1", "51 51", " 11 "].map(text => read(text).numbers())
    == ["531531531531", "531531531531", "51515151", "11111111"]
}

test "whatever may come between two throws also sets a number apart" {
  gap = "{Char(u8(each(0..128)))}"
  is_gap = answer_to("5{gap}1") == "51515151"
  expect answer_to("11{gap}1").starts_with("She throws") == is_gap
}

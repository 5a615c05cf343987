const today = Date { year: 2027, month: 3, day: 10 }

fn trial(year: Int, month: Int, day: Int) -> Choice? { :trial(Date { year, month, day }) }

test "everyone has to agree, and silence isn't agreement" {
  expect verdict([:agree, :agree], today) == :agreed(none)
  expect verdict([:agree, none], today) == :waiting
  expect verdict([:agree, none, :refuse, trial(2027, 4, 1)], today) == :refused
}

test "with nobody to ask, nobody has to agree" { expect verdict([], today) == :agreed(none) }

test "the earliest trial date wins, in any order and with ties" {
  choices: List<Choice?> = [trial(9999, 12, 31), trial(2027, 4, 30), :agree, trial(2027, 5, 1)]
  ends = Date.of(2027, 4, 30)
  expect verdict(choices, today) == :agreed(ends)
  expect verdict(choices.reversed() + choices, today) == :agreed(ends)
}

test "a trial counts on its last day, and not after" {
  expect verdict([trial(2027, 3, 10)], today) == :agreed(today)
  expect verdict([trial(2027, 3, 9), trial(2027, 6, 1)], today) == :waiting
}

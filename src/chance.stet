// Answers for questions that the survey can't always settle, such as whether an unreadable folder
// is empty.

pub type Chance = no | maybe | yes

pub fn Chance.of(is_so: Bool) -> Chance {
  if is_so { :yes } else { :no }
}

pub table both(a: Chance, b: Chance) -> Chance {
  :no  | _    => :no
  _    | :no  => :no
  :yes | :yes => :yes
  _    | _    => :maybe
}

pub table either(a: Chance, b: Chance) -> Chance {
  :yes | _    => :yes
  _    | :yes => :yes
  :no  | :no  => :no
  _    | _    => :maybe
}

pub table opposite(a: Chance) -> Chance {
  :no    => :yes
  :maybe => :maybe
  :yes   => :no
}

pub spec fn at_most(a: Chance, b: Chance) -> Bool { a == :no or a == b or b == :yes }

// Whether an answer is still honest once the truth is known.
spec fn fits(answer: Chance, truth: Bool) -> Bool {
  if truth { answer != :no } else { answer != :yes }
}

// Combining honest answers never gives a wrong one.
pub proof fn stays_honest(a: Chance, b: Chance, truth_a: Bool, truth_b: Bool) {
  require fits(a, truth_a), fits(b, truth_b)
  claim fits(both(a, b), truth_a and truth_b)
  claim fits(either(a, b), truth_a or truth_b)
  claim fits(opposite(a), not truth_a)
}

test "sure answers combine as Bools do" (a: Bool, b: Bool) {
  expect both(Chance.of(a), Chance.of(b)) == Chance.of(a and b)
  expect either(Chance.of(a), Chance.of(b)) == Chance.of(a or b)
  expect opposite(Chance.of(a)) == Chance.of(not a)
}

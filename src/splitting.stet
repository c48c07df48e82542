// Proves that a mine ends up the same however its time is split into calls. Only claims use this.

part of haulroad

// The mine as it is this many seconds later.
spec fn Mine.after(self, seconds: Int) -> Mine? {
  if seconds <= 0 { return self }
  (try @after(seconds - 1)).a_second_later()
}

// The result is optional so that a proof can take it to be none if a step panics.
fn Mine.a_second_later(self) -> Mine? {
  var mine = copy self
  mine.pass_weather()
  mine.work()
  mine
}

proof fn seconds_add_up(mine: Mine, first: Size, second: Size) {
  claim if mine.after(first) is some(middle) {
    identical(middle.after(second), mine.after(first + second))
  }
}

// **Same answer.** Two calls leave the mine just as one call for their total does.
pub fn is_same_when_split(mine: Mine, first: u32, second: u32) -> ProofOnly<Bool> {
  claim result

  var whole = copy mine, split = copy mine
  whole.run(first + second)
  split.run(first)
  split.run(second)
  proof seconds_add_up(mine, first, second)
  proof_only(identical(whole, split))
}

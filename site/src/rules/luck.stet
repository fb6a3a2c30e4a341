// Chance that holds still. Each answer depends only on a seed and on the question that's asked, so
// widening a house or turning a dial never reshuffles the things that it doesn't touch.

pub data Luck { seed: u32 }

fn scramble(number: u32) -> u32 {
  first = (number ^ (number >> 16)) *% 0x7feb352d
  second = (first ^ (first >> 15)) *% 0x846ca68b
  second ^ (second >> 16)
}

// The luck of one of several things, such as the third floor.
pub fn Luck.at(self, index: Int) -> Luck {
  Luck { seed: scramble(@seed +% scramble(u32.wrap(index) +% 0x9e3779b9)) }
}

// The luck of one question, such as "cat".
pub fn Luck.about(self, topic: Str) -> Luck {
  var seed = @seed
  for byte in topic.bytes { seed = (seed *% 31) +% u32(byte) }
  Luck { seed: scramble(seed) }
}

pub fn Luck.between(self, low: Int, high: Int) -> Int {
  require low <= high
  claim low <= result <= high

  low + Int(@seed) % (high - low + 1)
}

// Whatever happens at one chance also happens at every greater chance.
pub fn Luck.happens(self, percent: Int) -> Bool { @between(0, 99) < percent }

pub fn Luck.pick<T: Copy>(self, choices: [T]) -> T {
  require choices.size > 0

  choices[@between(0, choices.size - 1)]
}

test "things happen about as often as they're asked to" {
  luck = Luck { seed: 7 }
  var times = 0
  for index in 0..2000 {
    if luck.at(index).about("cat").happens(30) { times += 1 }
  }

  expect 540 <= times <= 660
}

test "nothing happens at no chance, and everything does at a certainty" (luck: Luck) {
  expect not luck.happens(0) and luck.happens(100)
}

import random

test "each page has just the minutes that were added" (seed: Int) {
  var rng = random.new(seed), minutes = Minutes.new(), is_in = List<Bool>()
  while is_in.size < 12 * minutes_per_page {
    length = rng.choice([1, 2, 63, 64, 65, 1000, 4095, 4096, 15_000]) else panic("there's a choice")
    is_added = rng.chance(0.5)
    if is_added {
      minutes.add(Period { from: is_in.size, until: is_in.size + length })
    }

    is_in.grow_by(length, is_added)
  }

  var number = 0
  while number < 12 {
    var page = Page.new(), alike_until = 12
    minutes.read_page(number, edit page, edit alike_until)
    bits = List.filled_by(minutes_per_page, at => ((page.words[at / 64] >> (at % 64)) & 1) == 1)
    expect alike_until > number and page.size() == bits.count(bit => bit)
    for alike in number..alike_until {
      expect bits == is_in[alike * minutes_per_page..(alike + 1) * minutes_per_page]
    }

    number = alike_until
  }
}

test "a long period is read in one step, and so is the gap before it" {
  var minutes = Minutes.new()
  minutes.add(Period { from: 50 * minutes_per_page, until: 90 * minutes_per_page + 1 })
  (number, size, end) = each((0, 0, 50), (50, minutes_per_page, 90), (90, 1, 91), (91, 0, 999))
  var page = Page.new(), alike_until = 999
  minutes.read_page(number, edit page, edit alike_until)
  expect (page.size(), alike_until) == (size, end)
}

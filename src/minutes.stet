// Sets of minutes, with a bit for each minute. They're kept in pages, and a stretch of pages that
// are alike is kept once. So a set is cheap to read whether it changes seldom or all the time.

import ./plan { Period }

const words_per_page = 64
pub const minutes_per_page = 64 * words_per_page

pub type Page { words: [u64; words_per_page] = [0; words_per_page] }

pub fn Page.new() -> Page { Page {} }

// `from` and `until` count from the start of the page.
fn Page.add(edit self, from: Int, until: Int) {
  for at in from / 64..until.ceil_div(64) {
    low = max(from - 64 * at, 0)
    high = min(until - 64 * at, 64)
    @words[at] |= (u64.max_value() >> (64 - (high - low))) << low
  }
}

pub fn Page.size(self) -> Int { @words.sum(word => word.count_ones()) }

// How many of these minutes aren't among the others.
pub fn Page.size_without(self, others: Page) -> Int {
  var size = 0
  for at, word in @words { size += (word & ~others.words[at]).count_ones() }
  size
}

// The pages numbered from `from` up to, but not including, `until` are all `page`.
data Stretch { from: Int, until: Int, page: Page = Page {} }

// The stretches are in order, and a page that's in none of them is empty.
pub type Minutes { stretches: List<Stretch> = [] }

pub fn Minutes.new() -> Minutes { Minutes {} }

// The period has to come after all those that were added before.
pub fn Minutes.add(edit self, period: Period) {
  require period.from < period.until

  for number in period.from / minutes_per_page..period.until.ceil_div(minutes_per_page) {
    if @stretches.last()?.until != number + 1 { @start_page(number) }
    start = number * minutes_per_page
    edit page = @stretches[@stretches.size - 1].page
    page.add(max(period.from - start, 0), min(period.until - start, minutes_per_page))
  }
}

// The last page is now finished, so it joins the stretch before it if they're alike.
fn Minutes.start_page(edit self, number: Int) {
  if @stretches.pop() is some(finished) {
    if edit @stretches.last() is some(last)
        and last.until == finished.from
        and last.page == finished.page {
      last.until = finished.until
    } else {
      @stretches.push(finished)
    }
  }

  @stretches.push(Stretch { from: number, until: number + 1 })
}

// Adds the minutes of the page that has this number to `union`. Lowers `alike_until`, if need be,
// so that all the pages from this one up to that are alike.
pub fn Minutes.read_page(self, number: Int, edit union: Page, edit alike_until: Int) {
  stretch =
    @stretches.get(@stretches.partition_point(stretch => stretch.until <= number)) else return
  if number < stretch.from {
    alike_until = min(alike_until, stretch.from)
    return
  }

  alike_until = min(alike_until, stretch.until)
  for at, edit word in union.words { word |= stretch.page.words[at] }
}

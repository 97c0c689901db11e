// How long lists are asked for and sent.
import json { Json }
import server/http
import server/store

pub type PageSize = Int where 1 <= it <= 1_000

// `from` is the `next` of the page before.
pub data Wanted is http.Query { from: Text = "", limit: PageSize = 100 }

pub data Page<T> { items: List<T>, next: Text? }
pub Page<T: Json> is Json { writes_null = true }

pub fn of<T: Owned>(take page: store.Page<T>) -> Page<T> {
  Page { items: page.items, next: page.next }
}

pub type ItemNumber = Int where it >= 1

// For a list whose items are numbered from 1. It may change between pages: a book gains invoices,
// and a proof's lines may be replaced, which is why each page of those has the proof's version.
pub data WantedByNumber is http.Query { from: ItemNumber = 1, limit: PageSize = 100 }

pub data NumberedPage<T> { items: List<T>, next: Int? }
pub NumberedPage<T: Json> is Json { writes_null = true }

pub fn by_number<T: Owned, E>(
  count: Size,
  wanted: WantedByNumber,
  item: fn(Int) -> T fails E,
) -> NumberedPage<T> {
  if wanted.from > count { return NumberedPage { items: [], next: none } }

  last = min(count, wanted.from + wanted.limit - 1)
  var items = List<T>()
  for number in wanted.from..=last { items.push(item(number)) }
  NumberedPage { items, next: if last < count { last + 1 } else { none } }
}

import server/saved_state
import ./markup { Mark }
import ./state { marked, new_mark, publisher_rank, released, revise }

test "an invoice doesn't rely on what it read before a release or a new revision" {
  var now = released()
  revise(edit now, Mark { ..new_mark(:author), kind: :alteration })
  tx = saved_state.fake_tx("publisher", Moment.epoch(), publisher_rank)
  viewer = access.writer_for(now, tx, "moby")
  for earlier in [marked(), released(), copy now] {
    found = count_book(now, viewer, 1, read_ahead(earlier, viewer))
    expect found.map(it => it.counts.altered) == [1]
  }
}

// Lists a viewer's events a page at a time, newest first. It gives only their ids, and access.stet
// says what may be shown of each.
part of state

// One page of the ids of the events that the viewer takes part in. With a kind, it's only those
// whose tally has that kind.
//
// The two lists have different cursors, which clients may be holding. Each list starts from the
// newest if it's given a cursor that it doesn't know, such as the other's.
pub fn State.event_ids(
  self,
  viewer_id: Str,
  kind: Kind?,
  cursor: Str,
  limit: Size,
) -> store.Page<Text> {
  match kind {
    none => @unfiltered_page(viewer_id, cursor, limit)
    some(wanted) => @filtered_page(viewer_id, wanted, cursor, limit)
  }
}

// Its cursor is the store's own.
fn State.unfiltered_page(self, viewer_id: Str, cursor: Str, limit: Size) -> store.Page<Text> {
  @events
    .all_with_key(it => it.participant, viewer_id)
    .reversed()
    .page(cursor, limit, (id, _) => id)
}

// Its cursor is the id of the previous page's last event. This doesn't use the store's `page`,
// since privacy.stet's proof can't follow a read of the reports in there.
fn State.filtered_page(
  self,
  viewer_id: Str,
  kind: Kind,
  cursor: Str,
  limit: Size,
) -> store.Page<Text> {
  spec matches = @ids_after(viewer_id, cursor).filter(id => @has_sighting(viewer_id, id, kind))
  claim result.items == matches.first_items(limit)
  claim result.next == if matches.size > limit { result.items.last() } else { none }

  // Following `next` skips nothing and repeats nothing.
  claim if result.next is some(next) and @ids_after(viewer_id, next) returns rest {
    matches == result.items + rest.filter(id => @has_sighting(viewer_id, id, kind))
  }

  // Being listed never tells of an open event's reports, or of someone else's event.
  claim every id in result.items { @may_read_all(viewer_id, id) }

  ids = @ids_after(viewer_id, cursor)
  var items = List<Text>()
  spec var passed = 0  // how many ids there are up to the last item
  for at, id in ids {
    invariant 0 <= passed <= at
      and items == ids[..passed].filter(it => @has_sighting(viewer_id, it, kind))
    invariant items == ids[..at].filter(it => @has_sighting(viewer_id, it, kind))

    if not @has_sighting(viewer_id, id, kind) { continue }
    if items.size == limit {
      prove if items.last() is some(last) and @ids_after(viewer_id, last) returns rest {
        rest == ids[passed..]
      }

      proof filter_join(ids[..passed], ids[passed..], it => @has_sighting(viewer_id, it, kind))
      return store.Page { next: items.last(), items }
    }

    items.push(id)
    spec passed = at + 1
  }

  store.Page { items }
}

fn State.all_event_ids(self, viewer_id: Str) -> List<Text> {
  claim every id: Text { result.has(id) == @takes_part(viewer_id, id) }

  claim every i in 0..result.size {
    every j in 0..i { result[j] != result[i] }
  }

  @events.all_with_key(it => it.participant, viewer_id).reversed().keys()
}

// A cursor that isn't one of the viewer's events starts from the newest.
fn State.ids_after(self, viewer_id: Str, cursor: Str) -> List<Text> {
  spec all = @all_event_ids(viewer_id)
  claim if all.find_where(id => id == cursor) is some(at) {
    result == all[at + 1..]
  } else {
    result == all
  }

  var ids = @all_event_ids(viewer_id)
  if ids.find_where(id => id == cursor) is some(at) { ids.remove_range(0, at + 1) }
  ids
}

fn State.has_sighting(self, viewer_id: Str, id: Str, kind: Kind) -> Bool {
  claim result
    == (@sightings(viewer_id, id) is some(shown) and match kind {
      :blink => shown.blink >= 1
      :miss => shown.miss >= 1
      :clouded_out => shown.clouded_out >= 1
    })

  @sightings(viewer_id, id) is some(counts) and counts.has(kind)
}

// Why the links lead recovery to just the committed pages.

part of recovery

// Whether the scan found these histories on a flash that holds these pages and drafts.
spec fn is_scan_of(histories: [History], image: Image, pages: Pages, drafts: [Draft]) -> Bool {
  holds(image, pages, drafts) and describes(histories, image.cells) and histories.size == pages.size
}

// Whether this is where to find the page, or else there's no page to find.
spec fn locates(kept: Found?, committed: Record?, cells: [Cell]) -> Bool {
  found = kept else return committed is none
  committed is some(page)
    and found.describes(cells, page.key)
    and cells.get(found.address) == Cell.whole(page)
    and cells.get(found.twin else found.address) == Cell.whole(page)
}

spec fn are_heads_of(heads: [Head], histories: [History]) -> Bool {
  heads.size == histories.size and every key, head in heads {
    if histories[key].newest is some(newest) {
      head == newest.head
    } else {
      head.version == 0 and head.next.key == key and head.next.version == 0
    }
  }
}

// A key's newest page is its committed one, or else a draft, and then the one before it is.
proof fn newest_is_committed_or_draft(
  histories: [History],
  image: Image,
  pages: Pages,
  drafts: [Draft],
  key: Int,
) {
  require is_scan_of(histories, image, pages, drafts) and 0 <= key < pages.size

  history = histories[key]
  claim if version_of(history.newest) == version_in(pages, key) {
    locates(history.newest, pages[key], image.cells)
  } else {
    history.newest is some(newest)
      and newest.head.version == version_in(pages, key) + 1
      and locates(history.previous, pages[key], image.cells)
      and drafts.any(
        draft => draft.address == newest.address
          and draft.page.key == key
          and image.cells[newest.address] == :whole(draft.page)
      )
  }
}

// Each draft links to a later one or to a missing page, so they're all found unfinished.
proof fn draft_is_unfinished(
  histories: [History],
  image: Image,
  pages: Pages,
  drafts: [Draft],
  heads: [Head],
  unfinished: [Bool],
  at: Int,
) {
  require is_scan_of(histories, image, pages, drafts) and are_heads_of(heads, histories)
  require unfinished.size == heads.size,
    every key in 0..heads.size { obeys_link(heads, unfinished, key) }
  require 0 <= at < drafts.size
  decreases drafts.size - at

  key = drafts[at].page.key
  claim if 0 <= key < pages.size and heads[key].version != version_in(pages, key) {
    unfinished[key]
  }

  next_key = drafts[at].page.next_key
  newest_is_committed_or_draft(histories, image, pages, drafts, key)
  if drafts.find_where(draft => draft.page.key == next_key) is some(later) {
    draft_is_unfinished(histories, image, pages, drafts, heads, unfinished, later)
  }
}

proof fn verdicts_are_right(
  histories: [History],
  image: Image,
  pages: Pages,
  drafts: [Draft],
  heads: [Head],
  unfinished: [Bool],
) {
  require is_scan_of(histories, image, pages, drafts) and are_heads_of(heads, histories)
  require unfinished.size == heads.size,
    every key in 0..heads.size { obeys_link(heads, unfinished, key) }
  require every group: Group {
    if is_committed(heads, group) {
      every key in 0..heads.size { not (group.has(key) and unfinished[key]) }
    }
  }

  claim every key in 0..pages.size {
    unfinished[key] == (heads[key].version != version_in(pages, key))
  } by {
    newest_is_committed_or_draft(histories, image, pages, drafts, key)
    if drafts.find_where(draft => draft.page.key == key) is some(at) {
      draft_is_unfinished(histories, image, pages, drafts, heads, unfinished, at)
    }
  }

  prove are_closed(pages)

  committed = Group {
    members: range_list(0, pages.size).map(key => heads[key].version == version_in(pages, key)),
  }

  prove is_committed(heads, committed)
}

// Whether acting on these verdicts keeps just the committed pages, and gives up every other.
spec fn lead_to(histories: [History], unfinished: [Bool], pages: Pages, cells: [Cell]) -> Bool {
  unfinished.size == histories.size
    and pages.size == histories.size
    and (every key, history in histories {
      if unfinished[key] {
        locates(history.previous, pages[key], cells)
          and version_of(history.previous) + 1 == version_of(history.newest)
          and history.newest?.twin is none
      } else {
        locates(history.newest, pages[key], cells)
      }
    })
    and every at, cell in cells {
      if cell.page() is some(page) and not was_committed(pages, page) {
        0 <= page.key < pages.size
          and unfinished[page.key]
          and histories[page.key].newest is some(newest)
          and newest.address == at
      }
    }
}

proof fn verdicts_lead_to_pages(
  histories: [History],
  image: Image,
  pages: Pages,
  drafts: [Draft],
  heads: [Head],
  unfinished: [Bool],
) {
  require is_scan_of(histories, image, pages, drafts) and are_heads_of(heads, histories)
  require unfinished.size == heads.size,
    every key in 0..heads.size { obeys_link(heads, unfinished, key) }
  require every group: Group {
    if is_committed(heads, group) {
      every key in 0..heads.size { not (group.has(key) and unfinished[key]) }
    }
  }

  claim lead_to(histories, unfinished, pages, image.cells)

  verdicts_are_right(histories, image, pages, drafts, heads, unfinished)

  prove every key, history in histories {
    if unfinished[key] {
      locates(history.previous, pages[key], image.cells)
        and version_of(history.previous) + 1 == version_of(history.newest)
    } else {
      locates(history.newest, pages[key], image.cells)
    }
  } by {
    newest_is_committed_or_draft(histories, image, pages, drafts, key)
  }
}

// A block that has no page's only copy is one that the scan's copies can all avoid.
proof fn spare_is_found(committed: [Found?], image: Image, pages: Pages) {
  require stands_for(image, pages) and committed.size == pages.size
  require every key, kept in committed { locates(kept, pages[key], image.cells) }

  claim any block in 0..image.geometry.block_count { can_spare(image.geometry, committed, block) }
}

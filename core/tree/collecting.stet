// Finds a query's matches in a list of pages.
part of tree

// Nearly all that a search reads is out of the processor's caches. So it goes through the pages in
// stages, and each stage starts fetching what a later one will need.
pub const look_ahead = 16
const batch_size = 32

// Whether a page has a file that's within these bounds.
pub spec fn Tree.has_any_within(self, page: PageId, wanted: Bounds) -> Bool {
  any each in @listed(page) { each.is_within(wanted) }
}

// Whether `kept` has only pages from `all`, and each of them that has a file within the bounds.
pub spec fn Tree.keeps_likely(self, kept: [PageId], all: [PageId], wanted: Bounds) -> Bool {
  (every page in kept { all.has(page) }) and every page in all {
    if @has_any_within(page, wanted) { kept.has(page) }
  }
}

// Keeps the pages whose bounds allow for a match.
pub fn Tree.keep_likely(self, edit pages: List<PageId>, wanted: Bounds) {
  claim @keeps_likely(pages, old pages, wanted)

  var kept = 0
  for at in 0..pages.size {
    invariant 0 <= kept <= at and pages.size == old pages.size and pages[at..] == (old pages)[at..]
    invariant @keeps_likely(pages[..kept], (old pages)[..at], wanted)

    pages[kept] = pages[at]
    kept += Int(have_a_common_bucket(@buckets[pages[at].number], wanted.buckets))
  }

  pages.truncate(kept)
  spec in_bucket = pages
  kept = 0
  for at in 0..pages.size {
    invariant 0 <= kept <= at and pages.size == in_bucket.size and pages[at..] == in_bucket[at..]
    invariant @keeps_likely(pages[..kept], in_bucket[..at], wanted)

    if pages.get(at + look_ahead) is some(later) { @pages.prefetch(later) }
    pages[kept] = pages[at]
    kept += Int(@pages.at(pages[at]).block.bounds.overlaps(wanted))
  }

  pages.truncate(kept)
}

// Whether a search's result stands for an entry. The rest of its path is left to tests.
spec fn stands_for(file: File, entry: Entry) -> Bool {
  opaque
  file.size == entry.metadata.size
    and file.modified == entry.metadata.modified
    and file.path.bytes.ends_with(['/'] + entry.name)
}

// Whether each match in a page is one of the files.
pub spec fn Tree.is_all_found(self, page: PageId, query: Query, files: [File]) -> Bool {
  every each in @listed(page) {
    if matches(query, each.file) {
      any file in files { stands_for(file, each.file) }
    }
  }
}

// Whether a file is one of a page's matches.
pub spec fn Tree.is_match_in(self, page: PageId, query: Query, file: File) -> Bool {
  any each in @listed(page) { matches(query, each.file) and stands_for(file, each.file) }
}

// Whether the files are the matches in these pages, in any order.
pub spec fn Tree.are_matches(self, pages: [PageId], query: Query, files: [File]) -> Bool {
  (every page in pages { @is_all_found(page, query, files) }) and every file in files {
    any page in pages { @is_match_in(page, query, file) }
  }
}

// Adds the matching files in these pages to `found`, and returns the pages that had any. The caller
// counts the reads.
pub simd fn Tree.collect_matches(
  self,
  pages: [PageId],
  query: Query,
  matcher: Matcher,
  edit found: List<File>,
) -> List<PageId> {
  proved require matcher.stands_for(query, @kinds) and found.is_empty()
  claim @are_matches(pages, query, found)

  var fruitful = List<PageId>(), slots = List<Slot>(), ends = [0; batch_size], prefix = ""
  for id in pages.first_items(look_ahead / 2) { @pages.at(id).block.prefetch_slots() }
  for first in 0..pages.size by batch_size {
    invariant @are_matches(pages[..min(first, pages.size)], query, found)

    batch = pages[first..].first_items(batch_size)
    @sift_batch(batch, pages[first..], query, matcher, edit slots, edit ends)
    found.reserve(@confirm_batch(batch, query, matcher, edit slots, edit ends))

    spec confirmed = slots
    var start = 0
    for at, id in batch {
      invariant start == start_of(ends, at) and slots.size == confirmed.size
      invariant 0 <= start <= slots.size and slots[start..] == confirmed[start..]
      invariant @are_matches(pages[..first + at], query, found)

      prove @leads_to_matches(id, query, slots[start..ends[at]]) by {
        prove slots[start..ends[at]] == confirmed[start..ends[at]]
      }

      spec before = found
      if ends[at] > start {
        fruitful.push(id)
        @add_files(id, query, edit slots[start..ends[at]], edit prefix, edit found)
      }

      proof one_more_page(self, pages[..first + at], id, query, before, found)
      prove pages[..first + at + 1] == pages[..first + at] + [id]
      start = ends[at]
    }
  }

  fruitful
}

proof fn one_more_page(
  tree: Tree,
  done: [PageId],
  page: PageId,
  query: Query,
  before: [File],
  after: [File],
) {
  require tree.are_matches(done, query, before), before.is_prefix_of(after)
  require tree.is_all_found(page, query, after)
  require every at in before.size..after.size { tree.is_match_in(page, query, after[at]) }
  claim tree.are_matches(done + [page], query, after)
}

// A batch's slots are in one list, and this has where each page's slots end.
type Ends = [Int; batch_size]

spec fn start_of(ends: Ends, at: Int) -> Int {
  if 0 < at <= batch_size { ends[at - 1] } else { 0 }
}

// Whether the slots lead to all of a page's matches, and to no other file that would be confirmed.
spec fn Tree.leads_to_candidates(
  self,
  page: PageId,
  query: Query,
  matcher: Matcher,
  slots: [Slot],
) -> Bool {
  opaque
  page.number < @pages.items.size and {
    block = @pages.items[page.number].block
    has_every_match(block, query, slots) and every slot in slots {
      any each in block.listed {
        block.has_slot_for(slot, each)
          and matcher.confirms(query, each.file) == matches(query, each.file)
      }
    }
  }
}

// Whether the slots lead to all of a page's matches, and to nothing else.
spec fn Tree.leads_to_matches(self, page: PageId, query: Query, slots: [Slot]) -> Bool {
  opaque
  page.number < @pages.items.size and {
    block = @pages.items[page.number].block
    has_every_match(block, query, slots) and has_only_matches(block, query, slots)
  }
}

spec fn has_every_match(block: Block, query: Query, slots: [Slot]) -> Bool {
  every each in block.listed {
    if matches(query, each.file) {
      any slot in slots { block.has_slot_for(slot, each) }
    }
  }
}

spec fn has_only_matches(block: Block, query: Query, slots: [Slot]) -> Bool {
  every slot in slots {
    any each in block.listed { block.has_slot_for(slot, each) and matches(query, each.file) }
  }
}

proof fn sifting_leaves_candidates(
  tree: Tree,
  page: PageId,
  query: Query,
  matcher: Matcher,
  slots: [Slot],
) {
  require page.number < tree.pages.items.size, matcher.stands_for(query, tree.kinds)

  spec block = tree.pages.items[page.number].block

  require block.has_sifted(matcher.sieve, slots, block.count)

  claim tree.leads_to_candidates(page, query, matcher, slots)
}

// Fills `slots` with those that pass the sieve. `upcoming` is the batch and the pages after it.
inline fn Tree.sift_batch(
  self,
  batch: [PageId],
  upcoming: [PageId],
  query: Query,
  matcher: Matcher,
  edit slots: List<Slot>,
  edit ends: Ends,
) {
  proved require matcher.stands_for(query, @kinds) and batch.size <= batch_size
  claim every at, id in batch {
    0 <= start_of(ends, at) <= ends[at] <= slots.size
      and @leads_to_candidates(id, query, matcher, slots[start_of(ends, at)..ends[at]])
  }

  slots.clear()
  for at, id in batch {
    invariant slots.size == start_of(ends, at)
    invariant every i in 0..at {
      0 <= start_of(ends, i) <= ends[i] <= slots.size
        and @leads_to_candidates(batch[i], query, matcher, slots[start_of(ends, i)..ends[i]])
    }

    if upcoming.get(at + look_ahead / 2) is some(later) { @pages.at(later).block.prefetch_slots() }

    count_before = slots.size
    @pages.at(id).block.sift(matcher.sieve, edit slots)
    if slots.size > count_before { @folders.prefetch(@pages.at(id).folder) }
    proof sifting_leaves_candidates(self, id, query, matcher, slots[count_before..])
    ends[at] = slots.size
  }
}

// Moves the slots of the files that match to the front, and returns how many there are.
inline fn Tree.confirm_batch(
  self,
  batch: [PageId],
  query: Query,
  matcher: Matcher,
  edit slots: [Slot],
  edit ends: Ends,
) -> Int {
  proved require batch.size <= batch_size
  proved require every at, id in batch {
    0 <= start_of(ends, at) <= ends[at] <= slots.size
      and @leads_to_candidates(id, query, matcher, slots[start_of(ends, at)..ends[at]])
  }

  claim every at, id in batch {
    0 <= start_of(ends, at) <= ends[at] <= slots.size
      and @leads_to_matches(id, query, slots[start_of(ends, at)..ends[at]])
  }

  var start = 0, kept = 0
  for at, id in batch {
    invariant start == start_of(old ends, at) and kept == start_of(ends, at)
    invariant 0 <= kept <= start <= slots.size and slots[start..] == (old slots)[start..]
    invariant every i in at..batch_size { ends[i] == (old ends)[i] }
    invariant every i in 0..at {
      0 <= start_of(ends, i) <= ends[i] <= kept
        and @leads_to_matches(batch[i], query, slots[start_of(ends, i)..ends[i]])
    }

    kept = @confirm_page(id, query, matcher, edit slots, kept, start, ends[at])
    (start, ends[at]) = (ends[at], kept)
  }

  kept
}

// Moves the matches' slots from `start..end` down to `to`, and returns where they now end.
inline fn Tree.confirm_page(
  self,
  id: PageId,
  query: Query,
  matcher: Matcher,
  edit slots: [Slot],
  to: Int,
  start: Int,
  end: Int,
) -> Int {
  proved require 0 <= to <= start <= end <= slots.size
  proved require @leads_to_candidates(id, query, matcher, slots[start..end])
  claim to <= result <= end and @leads_to_matches(id, query, slots[to..result])
  claim slots[..to] == (old slots)[..to] and slots[end..] == (old slots)[end..]

  block = @pages.at(id).block
  var kept = to
  for next in start..end {
    invariant to <= kept <= next and has_only_matches(block, query, slots[to..kept])
    invariant slots[..to] == (old slots)[..to] and slots[next..] == (old slots)[next..]
    invariant every each in block.listed {
      every slot in (old slots)[start..next] {
        if matches(query, each.file) and block.has_slot_for(slot, each) {
          slots[to..kept].has(slot)
        }
      }
    }

    slot = slots[next]
    prove slot == (old slots)[start..end][next - start]
    slots[kept] = slot
    kept += Int(matcher.confirms(query, block.entry_in(slot)))
  }

  kept
}

// Adds a page's matches to `found`, in the order of their names. `prefix` is scratch space.
inline fn Tree.add_files(
  self,
  id: PageId,
  query: Query,
  edit slots: [Slot],
  edit prefix: Text,
  edit found: List<File>,
) {
  proved require @leads_to_matches(id, query, slots)
  claim (old found).is_prefix_of(found) and @is_all_found(id, query, found)
  claim every at in old found.size..found.size { @is_match_in(id, query, found[at]) }

  page = @pages.at(id)
  prefix.clear()
  @folders.add_path(page.folder, edit prefix)
  prefix.push('/')
  page.block.sort(edit slots)
  prove has_every_match(page.block, query, slots) and has_only_matches(page.block, query, slots)
  for at, slot in slots {
    invariant every i in 0..at {
      every each in page.block.listed {
        if page.block.has_slot_for(slots[i], each) {
          stands_for(found[old found.size + i], each.file)
        }
      }
    }

    invariant every i in old found.size..found.size { @is_match_in(id, query, found[i]) }

    found.push(file_of(prefix, page.block.entry_in(slot)))
  }
}

inline fn file_of(prefix: Str, entry: Entry) -> File {
  proved require prefix.bytes.last() == '/'
  claim stands_for(result, entry)

  var path = ""
  path.reserve(prefix.size + entry.name.size)
  path.add(prefix)
  path.add(entry.name_text())
  File { path, size: entry.metadata.size, modified: entry.metadata.modified }
}

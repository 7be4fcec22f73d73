// Adds, changes and removes regions, and keeps the records that spare a call a look through them
// all. Those are the total load, the queue for rebuilds, the ranks that the order remembers, and
// the list of unbuilt names. Code that goes through `enroll`, `change` and `dismiss` needn't know
// of them.
part of regions

// Makes a change to a region, and tells each record that has to hear of it.
//
// Every change goes through here, except those that only build or extend a filter of names. They
// need the table of names as well as the region, and no record depends on them.
//
// It has no claims of its own, so that it's proved as part of each caller, with that one's change.
inline fn Regions.change(edit self, id: RegionId, apply: fn(edit Region)) {
  edit region = @by_id.at(id)
  (file_count, page_count) = (region.file_count, region.pages.size)
  (wasted_reads, was_vague) = (region.wasted_reads, region.is_vague)
  was_unbuilt = region.names.is_unbuilt()
  apply(edit region)

  // These tests compare values with their old ones, so the compiler can drop those that a change
  // doesn't touch. Writes and rebuilds are sensitive to their form, so time any edit to them.
  (new_files, new_pages) = (region.file_count - file_count, region.pages.size - page_count)
  growth = new_files + page_load * new_pages
  @total_load += growth

  // The order keeps a floor under each rank, which is still one if a region gets heavier.
  if growth < 0 { @order.reconsider(id) }

  // The queue checks that a region is due before it gives it a turn. So apart from its wasted
  // reads, it has to hear only of what could make one due: turning vague, or growing beyond the
  // capacity.
  if region.wasted_reads != wasted_reads
      or (region.is_vague != was_vague and region.is_vague)
      or ((new_files > 0 or new_pages > 0) and region.load() > @capacity) {
    region.requeue(edit @queue)
  }

  if region.names.is_unbuilt() and not was_unbuilt { @unbuilt.add(id.number) }
}

inline fn Region.requeue(self, edit queue: Queue) {
  queue.reconsider(@roster_position, @wasted_reads)
}

// Adds a region at a place in the order.
fn Regions.enroll(edit self, take region: Region, at: Size) -> RegionId {
  proved require has_no_repeats(region.pages) and every page in region.pages { not @has_page(page) }
  proved require region.summary.is_detailed() == @is_detailed

  claim not (old self).by_id.has(result) and @by_id.has(result)
  claim @by_id.at(result).is_like(region) and @keeps_all_but(old self, result)
  claim @order.ids == (old @order.ids)[..at] + [result] + (old @order.ids)[at..]
  claim @total_load == old @total_load + region.load()

  region.roster_position = u32(@roster.size)
  region.requeue(edit @queue)
  @total_load += region.load()
  id = @by_id.add(region)
  @roster.push(id)
  @unbuilt.add(id.number)
  @order.replace_range(at, at, [id])
  rehome(edit @homes, @by_id.at(id).pages, id)
  id
}

inline fn rehome(edit homes: [RegionId], pages: [PageId], home: RegionId) {
  claim every page in pages { homes.get(page.number) == home }
  claim every page: PageId {
    pages.has(page) or homes.get(page.number) == (old homes).get(page.number)
  }

  for page in pages { homes[page.number] = home }
}

// Takes the regions at these places out of the order, to be dismissed or put back.
fn Regions.set_aside(edit self, from: Size, to: Size) {
  require from <= to <= @order.size()
  claim @aside == (old @order.ids)[from..to] + old @aside

  @aside = proof_only(@order.ids[from..to] + @aside)
  @order.replace_range(from, to, [])
}

fn Regions.put_back(edit self, at: Size, ids: [RegionId]) {
  require at <= @order.size()
  proved require ids.is_prefix_of(@aside)
  claim @aside == (old @aside)[ids.size..]

  @aside = proof_only(@aside[ids.size..])
  @order.replace_range(at, at, ids)
}

// Removes the region that was set aside last.
fn Regions.dismiss(edit self, id: RegionId) -> ignorable Region {
  proved require @aside.first() == id
  claim @aside == (old @aside)[1..] and @roster.size == old @roster.size - 1
  claim (old self).by_id.has(id) and result.is_like((old self).by_id.at(id))
  claim not @by_id.has(id) and @keeps_all_but(old self, id)
  claim @total_load == old @total_load - result.load()

  at = @by_id.at(id).roster_position
  @roster.swap_remove(at)
  @aside = proof_only(@aside[1..])
  @total_load -= @by_id.at(id).load()

  // The queue knows a region by its position in the roster.
  if @roster.get(at) is some(moved) {
    @by_id.at(moved).roster_position = at
    @by_id.at(moved).requeue(edit @queue)
  }

  @by_id.remove(id, Region {})
}

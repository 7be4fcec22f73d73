// A list whose items keep their numbers as others come and go. A removed item's number is used
// again, so nothing may keep an id after its item is removed.

// Every item here takes a block of the disk or a part of one, so 32 bits are enough.
pub data Id<T> { number: u32 }

pub type Slab<T: Owned> { pub readonly items: List<T> = [], pub readonly vacant: List<Id<T>> = [] }

pub fn Slab.new<T: Owned>() -> Slab<T> { Slab {} }

pub fn Slab.size(self) -> Int { @items.size - @vacant.size }

pub spec fn Slab.has(self, id: Id<T>) -> Bool { id.number < @items.size and not @vacant.has(id) }

pub inline fn Slab.at(self, id: Id<T>) -> edit T { @items[id.number] }

pub inline fn Slab.prefetch(self, id: Id<T>) { @items.prefetch(id.number) }

pub fn Slab.add(edit self, take item: T) -> Id<T> {
  if @vacant.pop() is some(id) {
    @items[id.number] = item
    return id
  }

  @items.push(item)
  Id { number: u32(@items.size - 1) }
}

// Returns an item, and leaves `blank` in its place until its number is used again.
pub fn Slab.remove(edit self, id: Id<T>, take blank: T) -> ignorable T {
  @vacant.push(id)
  replace(edit @items[id.number], blank)
}

// The numbers of things that have work outstanding, so that it's done without a look at the others.

pub type Backlog { numbers: List<Size> = [], is_listed: List<Bool> = [] }
  claim every number, is_listed in @is_listed { not is_listed or @numbers.has(number) }

pub fn Backlog.new() -> Backlog { Backlog {} }

pub spec fn Backlog.has(self, number: Size) -> Bool { @numbers.has(number) }

pub inline fn Backlog.is_empty(self) -> Bool { @numbers.is_empty() }

// A number is listed once, however often it's added.
pub inline fn Backlog.add(edit self, number: Size) {
  claim every other: Size { @has(other) == (other == number or (old self).has(other)) }

  if @is_listed.get(number) == true { return }
  @is_listed.grow_to(number + 1, false)
  @is_listed[number] = true
  @numbers.push(number)
}

// Returns the number that `pop` would.
pub inline fn Backlog.last(self) -> Size? { @numbers.last() }

pub inline fn Backlog.pop(edit self) -> Size? {
  claim result == (old self).last() and (result is not none or @is_empty())
  claim every other: Size {
    if (old self).has(other) { @has(other) or result == other }
  }

  number = try @numbers.pop()
  @is_listed[number] = false
  number
}

// A small archive for the tests to share.
import skipfs { FileSystem, Options, Query }

pub fn day(number: Int) -> Moment { Moment.epoch() + 24h * number }

pub fn on_day(number: Int) -> Query {
  Query { changed_since: day(number), changed_before: day(number + 1) }
}

// It has folders from /days/00 to /days/19, and each has 20 files that were changed on that day.
pub fn archive(options: Options = Options { region_capacity: 100 }) -> FileSystem {
  var fs = FileSystem.new(1 << 24, options)
  for number in 0..20 {
    folder = "/days/{number.zero_pad(2)}"
    fs.make_folders(folder)
    for size in 0..20 {
      fs.write_placeholder("{folder}/{number}-{size}.pdf", size, day(number))
    }
  }

  fs
}

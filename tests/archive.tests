// A small archive for the tests to share.
import skipfs { FileSystem, Options }
import ./helpers { day }

// It has folders from /days/00 to /days/19, and each has 20 files that were changed on that day.
pub fn archive(options: Options = Options { region_capacity: 100 }) -> FileSystem {
  var fs = FileSystem.new(1 << 24, options)
  for number in 0..20 {
    folder = "/days/{number.zero_pad(2)}"
    fs.make_folders(folder)
    for size in 0..20 {
      fs.write_placeholder("{folder}/{number}-{size}.pdf", size, day(number))
    }
  }

  fs
}

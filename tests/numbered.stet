// Archives of numbered documents, for the tests and the benchmarks to share.
import skipfs { DiskSize, FileSystem, Options, Query }
import time { Date }

pub const start_of_2017 = Date { year: 2017, month: 1, day: 1 }.start_of_day()

// Files are of 100 and 300 bytes in turn.
pub fn size_of(number: Int) -> Size { 100 + number % 2 * 200 }

// A summary of files of both sizes allows for this, so the search reads them and finds nothing.
pub const between_sizes = Query { min_size: 200, max_size: 200 }

// How an archive's folders and files are named and dated. Both are numbered from 0, and the files'
// numbers run on through all of the folders.
pub data Layout {
  per_folder: Int = 100,
  folder_prefix: Text = "/d/",
  folder_digits: Size = 8,
  file_digits: Size = 0,
  extension: Text = "csv",
  first_date: Moment = start_of_2017,
  gap: Duration = 1m,  // The time from each file to the next.
}

pub fn Layout.folder(self, number: Int) -> Text {
  "{@folder_prefix}{number.zero_pad(@folder_digits)}"
}

pub fn Layout.path(self, number: Int) -> Text {
  "{@folder(number / @per_folder)}/doc-{number.zero_pad(@file_digits)}.{@extension}"
}

// Returns a file system with this many full folders, which were filed in order.
pub fn Layout.archive(self, folders: Int, disk_size: DiskSize, options: Options) -> FileSystem {
  var fs = FileSystem.new(disk_size, options)
  for number in 0..folders * @per_folder {
    if number % @per_folder == 0 { fs.make_folders(@folder(number / @per_folder)) }
    fs.write_placeholder(@path(number), size_of(number), @first_date + @gap * number)
  }

  fs
}

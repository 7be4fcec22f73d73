// What a search asks for, and what it finds.
import ./bounds { Range }
import ./entries { Entry }

// A file has to meet every condition that's given, so `Query {}` matches them all.
pub data Query {
  // The folder to look in, along with every folder below it.
  under: Text = "/",

  // The file's whole name, exactly.
  name: Text? = none,

  // The name has to end with a dot and one of these, such as "xlsx" or "tar.gz", in either ASCII
  // case. They may be written with the dot. An empty list matches nothing.
  extensions: List<Text>? = none,

  // These are in bytes, and a file of exactly either size matches.
  min_size: Int = 0,
  max_size: Int = Int.max_value(),

  // A file changed exactly at `changed_since` matches, and one at `changed_before` doesn't.
  changed_since: Moment? = none,
  changed_before: Moment? = none,
}

internal fn Query.sizes(self) -> Range { Range { low: @min_size, high: @max_size } }

internal fn Query.dates(self) -> Range {
  Range {
    low: if @changed_since is some(since) { since.micros() } else { Int.min_value() },
    high: if @changed_before is some(before) { before.micros() - 1 } else { Int.max_value() },
  }
}

pub data File { path: Text, size: Size, modified: Moment }

// The files that matched a query, and what it cost to find them.
pub data Found {
  // A folder's own files come first, and then each of its subfolders', all in the order of names.
  files: List<File> = [],

  // How many of the folders' blocks were read to look for matches.
  reads: Int = 0,

  // A walk uses no regions, and leaves the rest at 0.
  regions_opened: Int = 0,
  regions_skipped: Int = 0,
  wasted_reads: Int = 0,  // The reads in regions that turned out to have no match.
}

// Whether a file meets all of the query's conditions but `under`, which its entry can't tell.
pub inline fn matches(query: Query, file: Entry) -> Bool {
  if not query.min_size <= file.metadata.size <= query.max_size { return false }
  if query.changed_since is some(since) and file.metadata.modified < since { return false }
  if query.changed_before is some(before) and file.metadata.modified >= before { return false }
  if query.name is some(name) and file.name != name.bytes { return false }
  extensions = query.extensions else return true
  extensions.any(extension => has_extension(file.name, without_dot(extension)))
}

pub fn without_dot(extension: [u8]) -> [u8] { extension.strip_prefix(".") else extension }

pub fn has_extension(name: [u8], extension: [u8]) -> Bool {
  dot = name.size - extension.size - 1
  dot >= 0 and name[dot] == '.' and name[dot + 1..].equals_no_case_ascii(extension)
}

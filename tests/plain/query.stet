// Which files a search finds.
import skipfs { Query }
import ./entries { Entry }

// Whether a file meets all of the query's conditions but `under`, which its entry can't tell.
pub inline fn matches(query: Query, file: Entry) -> Bool {
  if not query.min_size <= file.metadata.size <= query.max_size { return false }
  if query.changed_since is some(since) and file.metadata.modified < since { return false }
  if query.changed_before is some(before) and file.metadata.modified >= before { return false }
  if query.name is some(name) and file.name != name.bytes { return false }
  extensions = query.extensions else return true
  extensions.any(extension => has_extension(file.name, without_dot(extension)))
}

pub fn without_dot(extension: [u8]) -> [u8] { extension.strip_prefix(".") else extension }

pub fn has_extension(name: [u8], extension: [u8]) -> Bool {
  dot = name.size - extension.size - 1
  dot >= 0 and name[dot] == '.' and name[dot + 1..].equals_no_case_ascii(extension)
}

// Reads paths.
import ./entries { max_name_size }
import ./errors { refusal }

// Returns the names in a path, from the root down. Extra slashes are ignored.
pub fn names_in(path: Str) -> List<Str> {
  var names = List<Str>()
  for name in path.split('/') {
    // Callers would expect these two to be followed, and not to be stored as names.
    if name == "." or name == ".." { fail refusal(:bad_name, path) }
    if name.size > max_name_size { fail refusal(:name_too_long, path) }
    if not name.is_empty() { names.push(name) }
  }

  names
}

// Refuses a file's path if it ends with a slash, since only a folder's may. The path alone doesn't
// say which it is, so call this on finding a file there, and before putting one there.
pub inline fn refuse_trailing_slash(path: Str) {
  if path.ends_with("/") { fail refusal(:not_a_folder, path) }
}

// Cuts a path at its last slash, if a name that `names_in` would accept follows it.
pub inline fn parent_and_name(path: Str) -> (Str, Str)? {
  slash = path.bytes.find_last('/') else -1
  name = path[slash + 1..]
  if not 0 < name.size <= max_name_size or name == "." or name == ".." { return none }
  (path[..max(slash, 0)], name)
}

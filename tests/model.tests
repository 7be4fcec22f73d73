// A plain file system that keeps whole paths and looks at every file.
import skipfs { File, Query, Reason }

pub data Stored { size: Size, modified: Moment, contents: Text? }

pub type Change =
  | make_folders(Text)
  | write(Text, Stored)
  | remove(Text)
  | remove_folder(Text)
  | move(Text, Text)

// Paths have a slash before each name, so the root is "".
pub data Model { folders: Set<Text> = Set.of([""]), files: Map<Text, Stored> = Map() }

fn is_within(path: Str, top: Str) -> Bool { path == top or path.starts_with("{top}/") }

fn parent_of(path: Str) -> Str { path.cut_last('/').0 }

fn moved(path: Str, from: Str, to: Str) -> Text {
  if is_within(path, from) { "{to}{path[from.size..]}" } else { path }
}

fn Model.folder_refusal(self, path: Str) -> Reason? {
  if @folders.has(path) { return none }
  if @files.any((file, _) => is_within(path, file)) { :not_a_folder } else { :missing }
}

fn Model.file_refusal(self, path: Str) -> Reason? {
  if @folders.has(path) { :is_a_folder } else { @folder_refusal(parent_of(path)) }
}

fn Model.absence(self, path: Str) -> Reason? {
  if @folders.has(path) or @files.has(path) { return none }
  @folder_refusal(parent_of(path)) else :missing
}

// Returns why a change should be refused, on a disk that has room for it.
pub fn Model.refusal(self, change: Change) -> Reason? {
  match change {
    :make_folders(path) => if @folder_refusal(path) == :not_a_folder { :not_a_folder } else { none }
    :write(path, _) => @file_refusal(path)
    :remove(path) => @file_refusal(path) else @absence(path)
    :remove_folder(path) => if path == "" { :is_root } else { @folder_refusal(path) }
    :move(from, to) => {
      if @absence(from) is some(reason) { return reason }
      if @absence(to) is none { return :exists }
      if @folder_refusal(parent_of(to)) is some(reason) { return reason }
      if is_within(to, from) { :inside_itself } else { none }
    }
  }
}

pub fn Model.apply(edit self, change: Change) {
  match change {
    :make_folders(path) => {
      var folder: Text = path
      while @folders.add(folder) { folder = parent_of(folder) }
    }
    :write(path, stored) => @files[path] = stored
    :remove(path) | :remove_folder(path) => {
      @folders.retain(folder => not is_within(folder, path))
      @files.retain((file, _) => not is_within(file, path))
    }
    :move(from, to) => {
      @folders = Set.of(@folders.map(folder => moved(folder, from, to)))
      @files = Map.of_pairs(@files.map((file, stored) => (moved(file, from, to), stored)))
    }
  }
}

// A folder's own files come first, and then each of its subfolders', all in the order of names.
fn place_in_walk(path: Str) -> (List<Text>, Text) {
  (parent_of(path).split('/').map(name => "{name}"), path)
}

// Returns the matching files, in the order of a walk.
pub fn Model.search(self, query: Query) -> List<File> {
  var found = List<File>()
  for path, file in @files {
    if not is_within(path, query.under) { continue }
    if file.size < query.min_size or file.size > query.max_size { continue }
    if query.changed_since is some(since) and file.modified < since { continue }
    if query.changed_before is some(before) and file.modified >= before { continue }
    if query.name is some(name) and not path.ends_with("/{name}") { continue }
    if query.extensions is some(extensions) {
      endings = extensions.map(extension => ".{extension.trim_prefix(".")}".lower_ascii())
      if not endings.any(ending => path.lower_ascii().ends_with(ending)) { continue }
    }

    found.push(File { path, size: file.size, modified: file.modified })
  }

  found.sorted_by(file => place_in_walk(file.path))
}

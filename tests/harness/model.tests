// A plain file system that keeps whole paths and looks at every file.
import skipfs { File, Query, Reason }

pub data Stored { size: Size, modified: Moment, contents: Text? }

pub type Change =
  | make_folders(Text)
  | write(Text, Stored)
  | remove(Text)
  | remove_folder(Text)
  | move(Text, Text)

// Paths have a slash before each name, so the root is "". Those in a change may also end with some.
pub data Model { folders: Set<Text> = Set.of([""]), files: Map<Text, Stored> = Map() }

fn is_within(path: Str, top: Str) -> Bool { path == top or path.starts_with("{top}/") }

fn parent_of(path: Str) -> Str { path.cut_last('/').0 }

fn bare(path: Str) -> Str {
  if path.ends_with("/") { bare(path[..path.size - 1]) } else { path }
}

fn moved(path: Str, from: Str, to: Str) -> Text {
  if is_within(path, from) { "{to}{path[from.size..]}" } else { path }
}

fn Model.folder_refusal(self, path: Str) -> Reason? {
  if @folders.has(path) { return none }
  if @files.any((file, _) => is_within(path, file)) { :not_a_folder } else { :missing }
}

fn Model.file_refusal(self, path: Str) -> Reason? {
  if @folders.has(path) { :is_a_folder } else { @folder_refusal(parent_of(path)) }
}

fn Model.absence(self, path: Str) -> Reason? {
  if @folders.has(path) or @files.has(path) { return none }
  @folder_refusal(parent_of(path)) else :missing
}

// Returns why a file can't be at a path, if that's because of how it's written.
fn slash_refusal(path: Str) -> Reason? {
  if path.ends_with("/") { :not_a_folder } else { none }
}

fn Model.move_refusal(self, from: Str, to: Str) -> Reason? {
  (source, target) = (bare(from), bare(to))
  if @absence(source) is some(reason) { return reason }
  if @files.has(source) and slash_refusal(from) is some(reason) { return reason }
  if @files.has(target) { return slash_refusal(to) else :exists }
  if @folders.has(target) { return :exists }
  if @folder_refusal(parent_of(target)) is some(reason) { return reason }
  if @files.has(source) { return slash_refusal(to) }
  if is_within(target, source) { :inside_itself } else { none }
}

// Returns why a change should be refused, on a disk that has room for it.
pub fn Model.refusal(self, change: Change) -> Reason? {
  match change {
    :make_folders(path) => if @folder_refusal(bare(path)) == :not_a_folder {
      :not_a_folder
    } else {
      none
    }
    :write(path, _) => @file_refusal(bare(path)) else slash_refusal(path)
    :remove(path) => @file_refusal(bare(path)) else @absence(bare(path)) else slash_refusal(path)
    :remove_folder(path) => if bare(path) == "" { :is_root } else { @folder_refusal(bare(path)) }
    :move(from, to) => @move_refusal(from, to)
  }
}

pub fn Model.apply(edit self, change: Change) {
  match change {
    :make_folders(path) => {
      var folder: Text = bare(path)
      while @folders.add(folder) { folder = parent_of(folder) }
    }
    :write(path, stored) => @files[path] = stored
    :remove(path) | :remove_folder(path) => {
      @folders.retain(folder => not is_within(folder, bare(path)))
      @files.retain((file, _) => not is_within(file, bare(path)))
    }
    :move(from, to) => {
      (source, target) = (bare(from), bare(to))
      @folders = Set.of(@folders.map(folder => moved(folder, source, target)))
      @files = Map.of_pairs(@files.map((file, stored) => (moved(file, source, target), stored)))
    }
  }
}

// A folder's own files come first, and then each of its subfolders', all in the order of names.
fn place_in_walk(path: Str) -> (List<Text>, Text) {
  (parent_of(path).split('/').map(name => "{name}"), path)
}

// Returns the matching files, in the order of a walk.
pub fn Model.search(self, query: Query) -> List<File> {
  var found = List<File>()
  for path, file in @files {
    if not is_within(path, query.under) { continue }
    if file.size < query.min_size or file.size > query.max_size { continue }
    if query.changed_since is some(since) and file.modified < since { continue }
    if query.changed_before is some(before) and file.modified >= before { continue }
    if query.name is some(name) and not path.ends_with("/{name}") { continue }
    if query.extensions is some(extensions) {
      endings = extensions.map(extension => ".{extension.trim_prefix(".")}".lower_ascii())
      if not endings.any(ending => path.lower_ascii().ends_with(ending)) { continue }
    }

    found.push(File { path, size: file.size, modified: file.modified })
  }

  found.sorted_by(file => place_in_walk(file.path))
}

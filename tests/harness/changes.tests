// Makes up changes, and tries them on a file system.
import random { Rng }
import skipfs { FileSystem, Reason }
import ./inputs { Variety, pick, random_file, random_name }
import ./model { Change, Model }

// Now and then, adds a slash or two to the end of a path.
fn spelled(edit rng: Rng, path: Str) -> Text {
  "{path}{"/".repeat(if rng.chance(0.1) { rng.between(1, 2) } else { 0 })}"
}

pub fn random_change(edit rng: Rng, model: Model, variety: Variety) -> Change {
  match random_bare_change(edit rng, model, variety) {
    :make_folders(path) => :make_folders(spelled(edit rng, path))
    :write(path, file) => :write(spelled(edit rng, path), file)
    :remove(path) => :remove(spelled(edit rng, path))
    :remove_folder(path) => :remove_folder(spelled(edit rng, path))
    :move(from, to) => :move(spelled(edit rng, from), spelled(edit rng, to))
  }
}

fn random_bare_change(edit rng: Rng, model: Model, variety: Variety) -> Change {
  folders = model.folders.keys()
  folder = pick(edit rng, folders)
  file = pick(edit rng, model.files.keys())
  parent = pick(edit rng, if rng.chance(0.5) { folders.first_items(2) } else { folders })
  fresh = "{parent}/{random_name(edit rng, variety)}"
  anything = pick(edit rng, [folder, file, fresh, "{file}/x", "{fresh}/x"])
  match rng.below(100) {
    0..=11 => :make_folders("{parent}/{rng.below(30)}")
    12..=14 => :make_folders(anything)
    15..=54 => :write(fresh, random_file(edit rng, variety))
    55..=61 => :write(anything, random_file(edit rng, variety))
    62..=70 => :remove(file)
    71..=72 => :remove(anything)
    73..=75 => :remove_folder(if rng.chance(0.5) { folder } else { anything })
    76..=87 => :move(folder, "{parent}/{rng.below(30)}")
    88..=94 => :move(file, fresh)
    95..=96 => :move(anything, fresh)
    else => :move(folder, anything)
  }
}

pub fn attempt(edit fs: FileSystem, change: Change) -> Reason? {
  {
    match change {
      :make_folders(path) => fs.make_folders(path)
      :write(path, file) => match file.contents {
        some(contents) => fs.write(path, contents, file.modified)
        none => fs.write_placeholder(path, file.size, file.modified)
      }
      :remove(path) => fs.remove(path)
      :remove_folder(path) => fs.remove_folder(path)
      :move(from, to) => fs.move(from, to)
    }
  } catch error {
    return error.reason
  }

  none
}

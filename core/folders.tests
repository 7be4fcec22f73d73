import random

const page: PageId = Id { number: 0 }

fn Folders.find(self, path: Str) -> FolderId? {
  @recall(path, _ => {})
}

fn path_of(folders: Folders, id: FolderId) -> Text {
  var path = ""
  folders.add_path(id, edit path)
  path
}

test "many subfolders stay in order, whatever order they come and go in" {
  var names = List.filled_by(3 * max_run_size, i => "{i}"), rng = random.new(1)
  var folders = Folders.new(page)
  rng.shuffle(edit names)
  for name in names { _ = folders.add(root, name, page) }
  for name in names {
    if name >= "5" { continue }
    folders.detach(folders.subfolder(root, name) else panic("it was added"))
  }

  ids = folders.at(root).subfolders()
  expect ids.map(id => "{folders.at(id).name()}") == names.filter(name => name >= "5").sorted()
  for at, id in ids { expect folders.sibling_before(id) == ids.get(at - 1) }
}

test "a path is recalled only while it's true" {
  var folders = Folders.new(page)
  outer = folders.add(root, "a", page)
  inner = folders.add(outer, "b", page)
  expect folders.find(each("/a/b", "a/b")) == inner

  folders.move(outer, root, "c")
  expect folders.find("/a") is none and folders.find("/a/b") is none
  expect path_of(folders, inner) == "/c/b"
  folders.remember(inner)
  expect folders.find("/c/b") == inner

  folders.detach(inner)
  folders.discard(inner)
  expect folders.find("/c/b") is none
}

test "a path that's too long to remember is still spelled out" {
  name = "n".repeat(each(251..=256))
  var folders = Folders.new(page)
  inner = folders.add(folders.add(root, name, page), "b", page)
  expect path_of(folders, inner) == "/{name}/b"
}

test "a folder that's renamed again and again is still recalled" {
  var folders = Folders.new(page)
  id = folders.add(root, "start", page)
  for number in 0..100 {
    folders.move(id, root, "{number}")
    expect folders.find("/{number}") == id and folders.find("/{number - 1}") is none
  }
}

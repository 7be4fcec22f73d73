import skipfs { Error, File, FileSystem, Query }
import ./helpers { epoch }

fn sample() -> FileSystem {
  var fs = FileSystem.new(1 << 20)
  for folder in ["/b", "/a/deep", "/ab", "/empty"] { fs.make_folders(folder) }
  for size, path in ["/z.csv", "/b/1.pdf", "/a/deep/2.csv", "/a/y.csv", "/a/x.pdf", "/ab/3.csv"] {
    fs.write_placeholder(path, size, epoch)
  }

  fs
}

test "a walk reads every folder that has files, in tree order" {
  var fs = sample()
  found = fs.walk(Query {})
  expect found.files.map(file => file.path)
    == ["/z.csv", "/a/x.pdf", "/a/y.csv", "/a/deep/2.csv", "/ab/3.csv", "/b/1.pdf"]

  expect found.reads == 5
}

test "a walk keeps to its folder and its conditions" {
  var fs = sample()
  expect fs.walk(Query { under: "/a", extensions: ["csv"], max_size: 2 }).files
    == [File { path: "/a/deep/2.csv", size: 2, modified: epoch }]

  expect fs.walk(Query { under: "/c" }) fails Error { reason: :missing, path: "/c" }
}

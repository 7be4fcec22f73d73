// Makes up names, files and queries for the runs against the model.
import random { Rng }
import skipfs { Query }
import ./model { Model, Stored }

// Narrow inputs draw on so few values that they often tie. Wide ones range over all that a caller
// could pass, and favor the places where a size gains a bit or a date enters another bucket.
pub type Variety = narrow | wide

const extensions: List<Text> = ["csv", "CSV", ".xlsx", "tar.gz", "gz", ""]

// Only ASCII letters have a case here, and a kind holds an extension of up to seven bytes.
const odd_extensions: List<Text> = [
  "é",
  "É",
  "表",
  "ǉ@[",
  "ǉ`\{",
  "\u{0}",
  "\u{0}gz",
  "gz\u{0}",
  ".",
  "..gz",
  "sqlite3",
  "SQLite3",
  "markdown",
  "MarkDown",
  "x-markdown",
  "y-markdown",
  "a.markdown",
]

const odd_stems: List<Text> = ["", "a.", " ", "\u{0}", "é", "É", "e\u{301}", "報告書", "📈"]

const farthest_micros = 1 << 59
const bucket_micros = 1 << 42

pub fn pick(edit rng: Rng, choices: [Text]) -> Text { rng.choice(choices) else "/absent" }

fn random_extension(edit rng: Rng, variety: Variety) -> Text {
  if variety == :narrow or rng.chance(0.2) { return pick(edit rng, extensions) }
  if rng.chance(0.4) { return pick(edit rng, odd_extensions) }
  "{pick(edit rng, ["e", "E"])}{rng.below(150)}"
}

// Files and folders draw on the same few names, so they often clash. Only four of the long ones fit
// in a block, so pages are often split and emptied.
pub fn random_name(edit rng: Rng, variety: Variety) -> Text {
  var stem = rng.below(30).zero_pad(if rng.chance(0.5) { 900 } else { 1 })
  if variety == :wide and rng.chance(0.7) {
    stem = "{pick(edit rng, odd_stems).repeat(rng.below(12))}{rng.below(3)}"
  }

  if rng.chance(0.3) { stem } else { "{stem}.{random_extension(edit rng, variety)}" }
}

fn nudge(edit rng: Rng) -> Int { rng.below(3) - 1 }

fn random_moment(edit rng: Rng, variety: Variety) -> Moment {
  if variety == :narrow { return Moment.from_seconds(rng.below(40) - 20) }
  micros = match rng.below(10) {
    0 => rng.between(-farthest_micros, farthest_micros)
    1..=4 => bucket_micros * rng.between(-70, 70) + nudge(edit rng)
    else => rng.between(0, 100 * bucket_micros)
  }

  Moment.epoch() + 1us * micros
}

fn wide_size(edit rng: Rng) -> Size {
  limit = 1 << rng.between(0, 56)
  if rng.chance(0.5) { rng.between(1, limit) } else { max(limit - rng.below(2), 1) }
}

pub fn random_file(edit rng: Rng, variety: Variety) -> Stored {
  modified = random_moment(edit rng, variety)
  if rng.chance(0.7) {
    size = if variety == :narrow { 1 + rng.below(40) } else { wide_size(edit rng) }
    return Stored { size, modified, contents: none }
  }

  contents = "{rng.next()}".repeat(rng.below(3) * 170)
  Stored { size: contents.size, modified, contents }
}

fn size_limit(edit rng: Rng, variety: Variety) -> Int {
  if variety == :narrow { return rng.below(45) }
  if rng.chance(0.9) { return wide_size(edit rng) }
  [Int.min_value(), -1, 0, Int.max_value()][rng.below(4)]
}

// Each of its conditions only just takes the file in, or only just leaves it out.
fn query_around(edit rng: Rng, path: Str, file: Stored) -> Query {
  var query = Query { under: "" }
  name = path.cut_last('/').1 else panic("a path has a slash")
  if rng.chance(0.3) { query.name = name }
  if rng.chance(0.5) {
    ending = (if rng.chance(0.5) { name.cut('.') } else { name.cut_last('.') }).1 else name
    query.extensions = [pick(edit rng, [ending, ".{ending}", ending.upper_ascii()])]
  }

  if rng.chance(0.3) { query.min_size = file.size + nudge(edit rng) }
  if rng.chance(0.3) { query.max_size = file.size + nudge(edit rng) }
  if rng.chance(0.5) { query.changed_since = file.modified + 1us * nudge(edit rng) }
  if rng.chance(0.5) {
    query.changed_before = file.modified + 1us * (1 + nudge(edit rng))
  }

  query
}

pub fn random_query(edit rng: Rng, model: Model, variety: Variety) -> Query {
  path = pick(edit rng, model.files.keys())
  if variety == :wide and rng.chance(0.5) and model.files.get(path) is some(file) {
    return query_around(edit rng, path, file)
  }

  var query = Query {
    under: if rng.chance(0.5) { "" } else { pick(edit rng, model.folders.keys()) },
  }

  if rng.chance(0.2) { query.name = path.cut_last('/').1 }
  if rng.chance(0.3) {
    query.extensions = List.filled_by(rng.below(3), _ => random_extension(edit rng, variety))
  }

  if rng.chance(0.3) { query.min_size = size_limit(edit rng, variety) }
  if rng.chance(0.3) { query.max_size = size_limit(edit rng, variety) }
  if rng.chance(0.3) { query.changed_since = random_moment(edit rng, variety) }
  if rng.chance(0.3) { query.changed_before = random_moment(edit rng, variety) }
  query
}

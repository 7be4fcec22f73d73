import random { Rng }
import ./bloom { extension_key }

const day = 86_400_000_000
const year = 365 * day
const all_time = Range { low: Int.min_value(), high: Int.max_value() }

data Sample { extension: Text, size: Size, micros: Int }

fn detail_of(files: [Sample]) -> Detail {
  var detail = Detail {}
  for file in files {
    detail.add(extension_key(file.extension), grade_of(file.size), file.micros)
  }

  detail
}

// Files of six kinds and many sizes, from some years after 2017.
fn random_files(edit rng: Rng, count: Size, years: Int) -> List<Sample> {
  List.filled_by(count, _ => Sample {
    extension: "e{rng.below(6)}",
    size: rng.below(1 << rng.between(10, 25)),
    micros: 47 * year + rng.below(years * year),
  })
}

test "grades rise with sizes, and a quarter more is always a higher one" {
  size = max((1 << each(0..=56)) / 4 * each(4..8) + each(-1, 0, 1), 0)
  expect grade_of(size) <= grade_of(size + 1) and grade_of(size) < grade_of(size + size / 4 + 1)
}

expect grade_of(0) == 0 and grade_of(Int.max_value()) == 247

test "a file is allowed for at any date, by any range that has it" (size: Size, modified: Moment) {
  micros = modified.micros()
  detail = detail_of([Sample { extension: "csv", size, micros }])
  dates = Range { low: each(Int.min_value(), micros), high: each(micros, Int.max_value()) }
  expect detail.may_have(each(extension_key("CSV"), any_extension), grade_of(size), dates)
}

test "a file is ruled out by its kind, by twice its size, or by a month either way" {
  micros = each(-9000, -70, 0, 54, 7030) * year
  detail = detail_of([Sample { extension: "csv", size: 1000, micros }])
  key = each(extension_key("csv"), any_extension)
  expect not detail.may_have(extension_key("pdf"), 0, all_time)
  expect not detail.may_have(key, grade_of(2000), all_time)
  expect not detail.may_have(key, 0, Range { ..all_time, high: micros - 26 * day })
  expect not detail.may_have(key, 0, Range { ..all_time, low: micros + 26 * day })
  expect not detail.may_have(key, 0, Range {})
}

test "joining two details gives the detail of both sets of files" (seed: u32) {
  var rng = random.new(seed)
  (first, second) = (random_files(edit rng, 30, 3), random_files(edit rng, 30, 3))
  var joined = detail_of(first)
  joined.add_all(detail_of(second))
  expect joined == detail_of(second + first)
}

// Each search gives dates, an extension or a size, or several, and no file comes near to it.
test "it seldom allows for a search that no file comes near" {
  (count, years) = each((20, 10), (100, 10), (400, 2))
  (has_dates, has_extension, has_size) = (each(true, false), each(true, false), each(true, false))
  var rng = random.new(1), tried = 0, allowed = 0
  for _ in 0..20 {
    files = random_files(edit rng, count, years)
    detail = detail_of(files)
    for _ in 0..50 {
      (extension, since) = ("e{rng.below(8)}", 45 * year + rng.below(14 * year))
      min_size = if has_size { 1 << rng.between(22, 26) } else { 0 }
      (low, high) = if has_dates { (since, since + 92 * day) } else { (45 * year, 59 * year) }
      is_near = files.any(
        file => (not has_extension or file.extension == extension)
          and 2 * file.size >= min_size
          and low - 31 * day <= file.micros <= high + 31 * day
      )

      if is_near { continue }
      key = if has_extension { extension_key(extension) } else { any_extension }
      tried += 1
      allowed += Int(detail.may_have(key, grade_of(min_size), Range { low, high }))
    }
  }

  expect 100 * allowed <= tried
  expect tried > 100 or not (has_dates or has_extension or has_size)
}

// Dates, options and measures of regions that several files of tests use.
import skipfs { FileSystem, Options, Query, RegionReport }
import time { Date }

pub const epoch = Moment.epoch()

pub const detailed = Options { detailed_summaries: true }

pub fn day(number: Int) -> Moment { epoch + 24h * number }

pub fn midnight(year: time.Year, month: time.Month, day_of_month: time.Day) -> Moment {
  Date { year, month, day: day_of_month }.start_of_day()
}

pub fn on_day(number: Int) -> Query {
  Query { changed_since: day(number), changed_before: day(number + 1) }
}

// Asks for the large spreadsheets that were changed in one spring.
pub fn spring(year: time.Year) -> Query {
  Query {
    extensions: ["xlsx", "csv"],
    min_size: 10_000_000,
    changed_since: midnight(year, 3, 1),
    changed_before: midnight(year, 6, 1),
  }
}

// This is worked out from README.md's rule, and not by the package.
pub fn load_of(region: RegionReport) -> Int { region.files + 8 * region.blocks }

pub fn is_within_default_capacity(region: RegionReport) -> Bool { load_of(region) <= 512 }

// The wasted reads that all the regions have on record.
pub fn total_waste(fs: FileSystem) -> Int { fs.region_reports().sum(region => region.wasted_reads) }

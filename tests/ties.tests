// Regions that have wasted equally many reads are rebuilt in the same order as the plain version's.
import skipfs { FileSystem, Options, block_size }
import ./numbered { between_sizes, size_of }
import ./plain/file_system as plain

type Crowding = by_a_removal | by_a_larger_share

test "crowded regions that one search makes due are split in the plain version's order" {
  options = Options { region_capacity: 20, rebuild_after: 1 }
  var fast = FileSystem.new(400 * block_size, options)
  var slow = plain.FileSystem.new(400 * block_size, options)

  // They come in no order, so the regions aren't made in the order of a walk.
  folders = List.filled_by(200, at => "/{if at < 120 { "old" } else { "new" }}/{at * 31 % 200}")
  for folder in folders {
    fast.make_folders(folder)
    slow.make_folders(folder)
    for file in 0..2 {
      fast.write_placeholder("{folder}/{file}", size_of(file), Moment.epoch())
      slow.write_placeholder("{folder}/{file}", size_of(file), Moment.epoch())
    }
  }

  if each(Crowding.all) == :by_a_removal {
    fast.remove_folder("/old")
    slow.remove_folder("/old")
  } else {
    fast.set_summary_percent(20)
    slow.set_summary_percent(20)
  }

  regions_before = fast.region_reports().size
  expect fast.search(between_sizes) == slow.search(between_sizes)
  expect fast.region_reports().size >= regions_before + 2

  // The order of those splits shows once their parts tie in another rebuild.
  for folder in folders[120..] {
    fast.remove("{folder}/0")
    slow.remove("{folder}/0")
  }

  expect fast.rebuild() == slow.rebuild()
}

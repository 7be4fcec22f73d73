// Why a call was refused.
import ./entries { max_name_size }

pub type Reason =
  | missing
  | exists
  | not_a_folder
  | is_a_folder
  | is_root
  | inside_itself
  | no_contents
  | bad_name
  | name_too_long
  | disk_full

// `path` is the argument that the refusal is about, as the caller wrote it. It's empty if
// that's a share for the summaries.
pub data Error { reason: Reason, path: Text }

Error is Shown {
  fn text(self) -> Text {
    match @reason {
      :missing => "{@path} wasn't found"
      :exists => "{@path} already exists"
      :not_a_folder => "{@path} has a file where a folder should be"
      :is_a_folder => "{@path} is a folder"
      :is_root => "the root folder can't be removed"
      :inside_itself => "{@path} is inside the folder that would move there"
      :no_contents => "{@path} is a placeholder, and has no contents here"
      :bad_name => "{@path} has . or .. as a name"
      :name_too_long => "{@path} has a name of more than {max_name_size} bytes"
      :disk_full if @path.is_empty() => "the disk has no room for that share"
      :disk_full => "the disk has no room for {@path}"
    }
  }
}

pub fn refusal(reason: Reason, path: Str) -> Error { Error { reason, path } }

// The ways in which a call on a volume can fail.

pub type Error =
  | not_found
  | already_exists
  | not_a_folder
  | is_a_folder
  | not_empty
  | invalid_path
  | invalid_phrase
  | inside_itself
  | closed_handle
  | no_space
  | not_formatted
  | damaged
  | not_damaged
  | device_failed(Text)
  | stopped

Error is Shown {
  fn text(self) -> LogLine {
    match self {
      :not_found => "no such file or folder"
      :already_exists => "that name is taken"
      :not_a_folder => "a file is where a folder was expected"
      :is_a_folder => "a folder is where a file was expected"
      :not_empty => "the folder isn't empty"
      :invalid_path => "the path has . or .. in it, or is the root where a name is needed"
      :invalid_phrase => "the phrase is empty, or has a CR or an LF in it"
      :inside_itself => "a folder can't be moved into itself"
      :closed_handle => "the handle isn't open"
      :no_space => "the disk is full"
      :not_formatted => "the disk has no volume of this kind"
      :damaged => "the disk returned damaged data"
      :not_damaged => "the folder's listing can be read, so it isn't discarded"
      :device_failed(message) => "the device failed: {message}"
      :stopped => "a write to the device failed earlier, so the volume has to be mounted again"
    }
  }
}

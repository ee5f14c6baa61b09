// The ways in which a volume's calls fail.

pub type Problem =
  | not_found
  | not_a_file
  | not_a_folder
  | stale_handle  // A refresh has replaced or removed what the handle referred to.
  | not_present   // The call can't use the network, and some of the bytes haven't been fetched.
  | past_end
  | leaves_hole  // The tutor's file ends before these notes do, and more notes follow them.
  | no_notes
  | bad_name
  | name_taken
  | too_large
  | too_deep(Text)    // This folder's path has more than 64 names, so it's never listed.
  | too_many_folders  // A pin would cover more than 10,000.
  | no_space(Int)     // This many more bytes would have to be free.
  | gone(Text)        // The server no longer has this path, or not at the edition that's here.
  | bad_reply
  | unreachable
  | interrupted     // The wait for the server timed out or was canceled.
  | bad_save(Size)  // The part of a save that starts here is damaged or out of place.

Problem is Shown {
  fn text(self) -> Text {
    match self {
      :not_found => "there's no such file or folder"
      :not_a_file => "that's a folder, and not a file"
      :not_a_folder => "that's a file, and not a folder"
      :stale_handle => "a refresh has replaced or removed that, so it has to be opened again"
      :not_present => "that part hasn't been downloaded"
      :past_end => "a write can't start past the end of the file"
      :leaves_hole => "what was added at the end of a file can only be erased through to its end"
      :no_notes => "only something with notes in it can be set aside"
      :bad_name => "a name can't be empty, . or .., or have a /"
      :name_taken => "that name is in use"
      :too_large => "that's more bytes than can be counted"
      :too_deep(path) => "/{path} is nested too deeply to be listed"
      :too_many_folders => "one pin can't cover more than 10,000 folders"
      :no_space(short) => "the volume needs {short} more bytes of free space"
      :gone(path) => "the server has changed or removed /{path}"
      :bad_reply => "the server's reply doesn't fit what was asked"
      :unreachable => "the server can't be reached"
      :interrupted => "the wait for the server timed out or was canceled"
      :bad_save(at) => "the part of the save that starts at byte {at} is damaged or out of place"
    }
  }
}

import system { Disks, FakeDisk }

// Where a script may be asked for. The name that it's given is always top/folder/script.
type Place =
  | free
  | old_script
  | read_only_script
  | missing_folder
  | file_for_folder
  | read_only_folder
  | old_script_in_read_only_folder
  | link_to_free_name
  | link_into_missing_folder
  | link_to_script_in_read_only_folder

fn Place.prepare(self) {
  old_script = "#!/bin/bash\n# Written by why-it-fails.\n"
  io.make_folders("/top/other")
  if self is :missing_folder { return }
  if self is :file_for_folder { return io.save("/top/folder", "") }

  io.make_folders("/top/folder")
  if self is :old_script | :read_only_script | :old_script_in_read_only_folder {
    io.save("/top/folder/script", old_script)
  }

  match self {
    :read_only_script => file_details.chmod("/top/folder/script", 0o500)
    :read_only_folder | :old_script_in_read_only_folder => file_details.chmod("/top/folder", 0o500)
    :link_to_free_name => file_details.make_symlink("/top/other/script", "/top/folder/script")
    :link_into_missing_folder => file_details.make_symlink("/top/no/script", "/top/folder/script")
    :link_to_script_in_read_only_folder => {
      io.save("/top/other/script", old_script)
      file_details.make_symlink("/top/other/script", "/top/folder/script")
      file_details.chmod("/top/other", 0o500)
    }
    else => {}
  }
}

test "a script's place passes the check exactly if it can be saved to, and is left as it was"
    with Fs, Disk, Disks, FileInfo, FileControl = FakeDisk.new() {
  each(Place.all).prepare()
  files = copy Fs.files
  passes = {
    check_script_file("/top/folder/script")
    true
  } catch _ {
    false
  }

  expect Fs.files == files

  is_saved = {
    io.save_private("/top/folder/script", "new")
    true
  } catch _ {
    false
  }

  expect passes == is_saved
}

import system { Disks, FakeDisk }

fn disk_with_sample() -> FakeDisk {
  var disk = FakeDisk.new()
  disk.files["/work/sample/data/rows.csv"] = []
  disk.files["/work/sample2/rows.csv"] = []
  disk.files["/tmp/copy/data/rows.csv"] = []
  disk
}

with Fs, Disk, Disks, FileInfo, FileControl = disk_with_sample()

test "a sample can't hold the folder that it's copied to" {
  expect check_sample("/work/sample", "/tmp") succeeds
  expect check_sample("/work/sample", "/work/sample/data") fails error.Error { .. }
}

test "a link may lead anywhere but back into the original" {
  file_details.make_symlink("data/rows.csv", "/tmp/copy/relative")
  file_details.make_symlink("/work/sample2/rows.csv", "/tmp/copy/outside")
  expect check_links("/tmp/copy", "/work/sample") succeeds

  file_details.make_symlink("/work/sample/data", "/tmp/copy/data/absolute")
  expect check_links("/tmp/copy", "/work/sample") fails error.Error { .. }
}

test "a sample has to be a folder" {
  expect check_sample("/work/sample2/rows.csv", "/tmp") fails io.Error { reason: :not_folder, .. }
}

import system { FakeDisk }
import unix { FileControl }
import ./fixture { make }

with Fs, Disk, FileInfo, FileControl = FakeDisk.new()

// After `cd /mnt` and a mount on /mnt, the kernel still gives /mnt as the working folder's path.
test "a working folder that a mount has covered has no path" {
  make(["/mnt/f", "/shut/below/", "/shut mode 600"])
  (path, is_found) = each(
    ("/here", true),
    ("/shut/below", true),
    ("/mnt", false),
    ("/mnt/below", false),
    ("/mnt/f/below", false),
  )

  Disk.real_path.answer_next(:ok(path))
  expect (working_folder() is not none) == is_found
}

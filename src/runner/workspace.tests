import system { FakeDisk }

with Fs, Disk, FileInfo, FileControl = FakeDisk.new()

test "a folder can be opened again, but only for the same inputs" {
  Workspace.open("out", "abc").save_fingerprint("abc")
  Workspace.open("out", "abc").save_results("a 1\n")
  expect Workspace.open("out", "abd") fails e and "{e}".contains("another plan or other capsules")
  expect Workspace.open("out", "abc") succeeds
  expect io.read_text("out/results.txt") == "a 1\n"
}

test "two runs can't share a folder" {
  _first = Workspace.open("out", "abc")
  expect Workspace.open("out", "abc") fails e and "{e}".contains("in use by another run")
}

test "files that no rehearsal made are left alone" {
  Fs.files[each("out/results.txt", "out/flash/a/bank-a", "out/reported")] = [1]
  expect Workspace.open("out", "abc") fails e and "{e}".contains("already has its own")
  expect not io.exists("out/inputs.sha256")
}

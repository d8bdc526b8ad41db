import system { FakeDisk }

with Fs, Disk, FileInfo, FileControl = FakeDisk.new()

fn plan_naming(file: Str) -> Text {
  `{"devices": [{"name": "a", "capsules": [{"file": "` + file + `"}]}]}`
}

fn load() -> Inputs { Inputs.load("lab/plan.json", "lab") }

test "a capsule is found from the plan's folder, or by its absolute path" {
  (file, place) = each(("x.cap", "lab/x.cap"), ("../y.cap", "y.cap"), ("/fw/z.cap", "/fw/z.cap"))
  Fs.files["lab/plan.json"] = copy plan_naming(file).bytes
  expect load() fails io.Error { reason: :missing, .. }

  Fs.files[place] = [1, 2]
  expect load().capsule(Update { file }).bytes.value == [1, 2]
}

test "the fingerprint changes with the plan or a capsule" {
  Fs.files["lab/plan.json"] = copy plan_naming("x.cap").bytes
  Fs.files["lab/x.cap"] = [1]
  first = load().fingerprint
  expect load().fingerprint == first

  Fs.files.get_or_insert(each("lab/plan.json", "lab/x.cap"), []).push(' ')
  expect load().fingerprint != first
}

import capsule
import system { FakeDisk }
import ./inputs { Capsule }
import ./plan { Device }
import ./results
import ./updates { Update }

with Fs, Disk, FileInfo, FileControl = FakeDisk.new()

const own = Owner { fingerprint: "abc", device: "a" }
const applied = Report { outcome: :applied, version: 2, owner: own }
const refused = Report { outcome: :rejected(:malformed(:bad_length)), version: 2, owner: own }

fn root() -> io.Folder { io.Folder.open_to_edit(".") }

// The ledger of a device whose second capsule is cut short.
fn open() -> Ledger {
  sound = capsule.pack(2, "fw") else panic("it's small")
  device = Device { name: "a", capsules: ["x.cap", "y.cap", "z.cap"].map(file => Update { file }) }
  capsules = [sound, copy sound[..17], sound].map(bytes => Capsule.new(bytes))
  prepare(root(), "a")
  Ledger.open(root(), "a", History.new("abc", device, capsules))
}

test "results outlast a power failure, and each is one line" {
  var ledger = open()
  ledger.add(root(), applied)
  ledger.add(root(), refused)
  Disk.restart(each(0..4))

  expect results.lines(open().history)
    == "a 1 x.cap applied active=2\na 2 y.cap rejected:bad-length active=2\n"
}

test "a result can't be reported a second time" {
  var first = open(), second = open()
  first.add(root(), applied)
  expect second.add(root(), Report {
    outcome: :rolled_back,
    version: 0,
    owner: own,
  }) fails io.Error { reason: :exists, .. }

  expect open().history.reports == [applied]
}

test "a result that can't be saved isn't counted" {
  var ledger = open()
  Fs.free_bytes = 0
  expect ledger.add(root(), applied) fails io.Error { reason: :full, .. }
  expect ledger.history.reports.is_empty() and open().history.reports.is_empty()
}

test "a damaged result isn't taken for a missing one" {
  Fs.files["a/1.json"] = []
  expect open() fails e and "{e}".contains("is damaged")
}

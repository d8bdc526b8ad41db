import system { FakeDisk }
import ./plan { Update }

with Fs, Disk, FileInfo, FileControl = FakeDisk.new()

const applied = Report { outcome: :applied, version: 2 }
const refused = Report { outcome: :rejected(:malformed(:bad_length)), version: 2 }

test "results outlast a power failure, and each is one line" {
  var ledger = Ledger.open("a")
  ledger.add(applied)
  ledger.add(refused)
  Disk.restart(each(0..4))

  capsules = ["x.cap", "y.cap", "z.cap"].map(file => Update { file })
  expect Ledger.open("a").lines(Device { name: "a", capsules })
    == "a 1 x.cap applied active=2\na 2 y.cap rejected:bad-length active=2\n"
}

test "a result can't be reported a second time" {
  var first = Ledger.open("a"), second = Ledger.open("a")
  first.add(applied)
  expect second.add(refused) fails io.Error { reason: :exists, .. }
  expect Ledger.open("a").reports == [applied]
}

test "a result that can't be saved isn't counted" {
  var ledger = Ledger.open("a")
  Fs.free_bytes = 0
  expect ledger.add(applied) fails io.Error { reason: :full, .. }
  expect ledger.reports.is_empty() and Ledger.open("a").reports.is_empty()
}

test "a damaged result isn't taken for a missing one" {
  Fs.files["a/1.json"] = []
  expect Ledger.open("a") fails e and "{e}".contains("is damaged")
}

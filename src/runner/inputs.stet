// A plan and its capsules. They're read once, before any device starts, so a missing file stops
// nothing halfway, and a file that's rebuilt during a run doesn't change the run.
import capsule { Defect, Digest, Header }
import codec
import io
import sha256 { Sha256 }
import system
import ./plan { Plan }
import ./updates { Update }

internal type Content = intact(Header) | damaged(Defect)

// A capsule file, and what a device will find in it.
internal type Capsule {
  internal readonly bytes: Frozen<List<u8>>,
  internal readonly content: Content,
  internal readonly digest: Digest,
}
  claim @digest == capsule.digest_of(@bytes.value)
  claim match @content {
    :intact(image) => capsule.is_intact(@bytes.value) and capsule.has_header(@bytes.value, image)
    :damaged(defect) =>
      not capsule.is_intact(@bytes.value) and capsule.is_first_defect(@bytes.value, defect)
  }

internal fn Capsule.new(take bytes: List<u8>) -> Capsule {
  content: Content = (:intact(capsule.parse(bytes))) catch defect { :damaged(defect) }
  digest = capsule.digest_of(bytes)
  Capsule { bytes: Frozen.of(bytes), content, digest }
}

// A capsule that's intact, so that a device could run it.
internal type Image {
  internal readonly bytes: Frozen<List<u8>>,
  internal readonly header: Header,
  internal readonly digest: Digest,
}
  claim @digest == capsule.digest_of(@bytes.value)
  claim capsule.is_intact(@bytes.value) and capsule.has_header(@bytes.value, @header)

// Returns none if the capsule is damaged.
internal fn Capsule.image(self) -> Image? {
  :intact(header) = @content else return none
  Image { bytes: @bytes, header, digest: @digest }
}

internal type Inputs {
  internal readonly plan: Plan,
  internal readonly fingerprint: Text,  // a hash of the plan and all of its capsules
  capsules: Map<Text, Capsule>,
}
  claim plan.is_sound(@plan)

internal fn Inputs.load(plan_path: Path, plan_folder: Path) -> Inputs {
  plan_bytes = io.read(plan_path)
  parsed = plan.parse(plan_bytes)
  var hash = Sha256.new(), capsules = Map<Text, Capsule>()
  hash.add(sha256.sha256(plan_bytes))
  for device in parsed.devices {
    for update in device.capsules {
      if capsules.has(update.file) { continue }
      loaded = Capsule.new(io.read(capsule_path(plan_folder, update.file)))
      hash.add(loaded.digest)
      capsules[update.file] = loaded
    }
  }

  Inputs { plan: parsed, fingerprint: codec.hex(hash.digest()), capsules }
}

internal fn Inputs.capsule(self, update: Update) -> Capsule {
  @capsules.get(update.file) else panic("every capsule of the plan was loaded")
}

// The plan is the operator's own, so it may name any file, such as ../build/fw.cap.
fn capsule_path(plan_folder: Path, file: Str) -> Path {
  system.any_path(if file.starts_with("/") { copy file } else { "{plan_folder.display()}/{file}" })
}

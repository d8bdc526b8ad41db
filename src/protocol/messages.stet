// What the runner and a simulator say to each other: one line of JSON for each message.
//
// A simulator begins with `booted`, and then replies once to each request. It exits at the end of
// its input. If it fails, it says why on standard error. A reset or a power cut is a signal and not
// a request, so that the device gets no chance to tidy up. An image that crashes doesn't reply.
pub module

import capsule { Digest, Header }
import json { Json }
import system { Stat }
import ./cuts { Cut, Progress }
import ./owner { Owner }
import ./settings { Settings }
import ./status { Status }

// What a simulator exits with when its image crashes, and at no other time.
pub const crash_exit_code: u8 = 3

// What a new device is made with. A simulator gets this on its command line.
pub data Factory { version: u32, settings: Settings = Settings {}, owner: Owner? = none }

// The capsule that a new device runs, which has an empty payload.
pub fn Factory.image(self) -> (Header, List<u8>) {
  claim result.0.version == @version

  bytes = capsule.pack(@version, []) else panic("an empty payload fits")
  (capsule.parse(bytes) catch _ { panic("what's packed parses") }, bytes)
}

// Tells a run's folder from any that takes its name, for as long as the runner has it open. A
// simulator gets this on its command line too.
pub fn folder_id(folder: Stat) -> Text { "{folder.device}:{folder.inode}" }

// `cut` tells the simulator to halt at that point of the action, so that it can be killed there.
pub data Request is Json { action: Action, cut: Cut? = none }

// What an image that's on trial does when it's run.
pub type Boot = healthy | crash | unhealthy
pub Boot is Json

pub type Action =
  | stage(number: Size, size: Size)  // The line is followed by that many bytes, the capsule's.
  | apply(Digest)                    // of the capsule that should be staged
  | roll_back
  | count_boot
  | run_image(Boot)
  | revert(Digest)  // of the image that it should go back to

pub spec fn Action.starts_from(self) -> Progress {
  match self {
    :stage(_, _) => :unstaged
    :apply(_) => :staged
    :roll_back => :applying
    :count_boot | :run_image(_) => :on_trial
    :revert(_) => :reverting
  }
}

// `booted` has the digest of what's in the active bank.
pub type Reply = booted(Status, Digest) | done(Status) | halted
pub Reply is Json

pub fn Request.line(self) -> Text {
  claim is_line_for(result.bytes, self)

  text = json.encode(self)
  prove (text.bytes + ['\n'])[..text.size] == text.bytes
  text + "\n"
}

// Whether the bytes are one line, which reads back as this request.
pub spec fn is_line_for(bytes: [u8], request: Request) -> Bool {
  bytes.last() == '\n' and json.spells(bytes[..bytes.size - 1], request)
}

pub fn Reply.line(self) -> Text { json.encode(self) + "\n" }

// The settings that a device is made with, and keeps for life.
//
// The plan, a simulator's command line and the status record each have their own format for these.
// Everything else passes them on whole.
pub module

pub data Settings {
  allow_downgrade: Bool = false,
  trial_boots: u8 = 0,  // how many boots a new image has, or 0 if it gets no trial
  skip_installed: Bool = false,
}

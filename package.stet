stet 55 sha384:26ddffcae810c9e652173bd82c143449b901fbec22662ef3d37be99e9c436ea6b13803723d2f2c6d0cbd96cded67af8a

// All that this program may access. If its code needs more, stet check says what to add.
limits src/main.stet
  may read anything  // A plan may name a capsule anywhere.
  may edit args
  may run /proc/self/exe device *
  only src/runner/inputs may use system.any_path
  only src/runner/bench may use programs
  only src/main, src/device/flash, src/runner/ledger, src/runner/workspace may use files except files.read

// The layers. Each can import only std and the other folders listed here, and never in a cycle.
folder src/capsule restricted
folder src/protocol restricted
folder src/device trusted
folder src/runner trusted

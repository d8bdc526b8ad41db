// These tests run the real main on a simulated machine.
import capsule
import server/scenarios { CommandResult, read_file, read_file_bytes, run_command }

test "pack writes a capsule, and never over its payload" with scenarios {
  scenarios.run(main, autostart: false, files: [("fw.bin", "hello")], () => {
    expect run_command("pack fw.bin fw.cap --version 7") == CommandResult {}
    expect read_file_bytes("fw.cap") == capsule.pack(7, "hello")

    expect run_command("pack fw.bin ./fw.bin --version 7")
      == CommandResult { exit_code: 2, stderr: "capsim: the capsule would overwrite its payload\n" }
    expect read_file("fw.bin") == "hello"

    expect run_command("pack gone fw.cap --version 7")
      == CommandResult { exit_code: 2, stderr: "capsim: \"gone\": no such file or folder\n" }
    expect run_command("pack fw.bin fw.cap --version 4294967296").exit_code == 2
  })
}

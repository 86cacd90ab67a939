// A simulated machine with some files and programs, on which the main*.tests files run the real
// main.
import file_details
import json
import tasks
import server/scenarios { CommandResult, start_command }
import ./fake_files { write }
import ./fake_machine { end_stall, stall }
import ./fake_proc { read_only, read_write }
import ./main

pub fn in_workshop(scene: fn()) {
  scenarios.run(main.main, autostart: false, () => {
    for file in ["notice.txt", "pump.pdf", "pump.idx", "codes.db", "codes.idx", "parts.csv"] {
      write("/srv/{file}", "0123456789")
    }

    file_details.make_hard_link("/srv/codes.idx", "/srv/ladder.idx")
    file_details.make_symlink("/srv/pump.pdf", "/srv/latest.pdf")
    _ = fake_proc.boot()
    viewer = fake_proc.start(40, "viewer")
    viewer.map("/srv/pump.pdf", "r--p")
    viewer.open(3, "/srv/parts.csv", read_only)
    fake_proc.start(50, "logger").open(3, "/srv/codes.db", read_write, position: 4)
    scene()
  })
}

// Makes a plan, and holds the tool up at the path `stalled` while `meanwhile` happens.
pub fn plan_during(update: Str, options: Str, stalled: Str, meanwhile: fn()) -> CommandResult {
  write("list", update)
  stall(stalled)
  process = start_command("list {options}")
  _ = tasks.sleep(1s)
  meanwhile()
  end_stall()
  exit_code = process.wait_for_exit(1m) else panic("it never ended")
  CommandResult { exit_code, stdout: process.stdout() }
}

pub fn refusal(message: Str) -> CommandResult {
  CommandResult { exit_code: 2, stderr: "safe-to-overwrite: {message}\n" }
}

// Takes JSON that may be broken across lines, and lays it out as the tool does.
pub fn as_printed(text: Str) -> Text { json.pretty(text.replace("\n", "")) + "\n" }

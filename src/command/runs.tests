// Runs the real main on a simulated machine.
import json
import server/scenarios { CommandResult, run_command, write_file }
import ../main
import ./entries { LabEntry, SampleEntry }

pub const keep = "--keep plan"
pub const keep_and_save = "--keep plan --save plan"

// Writes lab.json and samples.json, and runs the command on them.
pub fn run(options: Str, home: LabEntry, samples: [SampleEntry]) -> CommandResult {
  write_file("lab.json", json.encode(home))
  write_file("samples.json", json.encode(samples))
  run_command("{options} lab.json samples.json")
}

pub fn refusal(message: Str) -> CommandResult {
  CommandResult { exit_code: 2, stderr: "cooldowns: {message}\n" }
}

pub fn with_no_files(scene: fn()) { scenarios.run(main.main, autostart: false, scene) }

// The scene begins with these samples' plan saved in the file "plan".
pub fn with_saved(home: LabEntry, samples: [SampleEntry], scene: fn()) {
  with_no_files(() => {
    expect run("--save plan", home, samples).exit_code == 0
    scene()
  })
}

pub const lab_file: Str = embed "../../example/lab.json"
pub const samples_file: Str = embed "../../example/samples.json"

// The scene begins with the files in example/, just as they're written there.
pub fn with_example(scene: fn()) {
  files = [("lab.json", lab_file), ("samples.json", samples_file)]
  scenarios.run(main.main, autostart: false, files: files.map(x => (x.0, x.1.bytes)), scene)
}

pub fn example_lab() -> LabEntry { json.decode_strict<LabEntry>(lab_file) }

// The example's samples, with their dates moved to a year.
pub fn example_samples(year: Int = 2027) -> List<SampleEntry> {
  json.decode_strict<List<SampleEntry>>(samples_file).map(sample => SampleEntry {
    ..sample,
    ready: sample.ready.map(date => "{year}{date[4..]}"),
    deadline: "{year}{sample.deadline[4..]}",
  })
}

// The labs whose plans are saved and then planned on from, in several files of tests.
import ./entries {
  FridgeEntry, InstrumentEntry, LabEntry, LinesEntry, NeedEntry, SampleEntry, a_mount, a_sample,
  aurora, lab_of, vna,
}

// This lab's plan has a qubit on Monday, and a film and a dot together on Thursday.
pub const three_mounts = FridgeEntry {
  ..aurora,
  field_mt: [-1000, 1000],
  mounts: [a_mount("A"), a_mount("B"), a_mount("C")],
  lines: [LinesEntry { names: ["L1", "L2"], kind: "dc" }],
}

pub const week_lab = LabEntry { ..lab_of([three_mounts]), instruments: [vna] }
pub const thursday = "2027-02-04 09:00"

pub const monday_qubit = SampleEntry {
  ..a_sample("qubit", "a"),
  lines: [NeedEntry { kind: "dc" }],
  instruments: ["vna"],
  deadline: "2027-02-03",
}

pub const thursday_film = SampleEntry { ..a_sample("film", "a"), owner: "Ben", ready: thursday }

pub const thursday_dot = SampleEntry {
  ..a_sample("dot", "b"),
  field_mt: [500, 600],
  ready: thursday,
}

pub const week: List<SampleEntry> = [monday_qubit, thursday_film, thursday_dot]

// In this queue, each sample needs mount A, and so has a cooldown of its own.
pub const queue_lab = LabEntry { ..lab_of([aurora]), instruments: [vna] }

pub const queued_qubit = SampleEntry {
  ..a_sample("qubit", "a"),
  owner: "Amara",
  measuring_time: "8h",
  deadline: "2027-02-02 04:00",
}

pub const queued_film = SampleEntry {
  ..a_sample("film", "a"),
  owner: "Ben",
  deadline: "2027-02-03 02:00",
}

pub const queued_dot = SampleEntry { ..a_sample("dot", "a"), measuring_time: "8h" }
pub const queue: List<SampleEntry> = [queued_qubit, queued_film, queued_dot]

// Here the dot is loaded on Monday at 09:00. Cooling is due at 10:00, and its field at midnight.
pub const dot_lab = LabEntry {
  ..lab_of([FridgeEntry { ..aurora, field_mt: [-1000, 1000] }]),
  instruments: [
    InstrumentEntry { name: "Lock-in", kind: "lock-in", free_from: "2027-02-02 02:00" },
  ],
}

pub const waiting_dot = SampleEntry {
  ..a_sample("dot", "a"),
  owner: "Chen",
  field_mt: [900, 1000],
  instruments: ["lock-in"],
}

// The dot's plan, as it was saved before plans had the times of their steps.
pub const older_plan = "cooldowns plan ede0aa702c74a202\n"
  + `{"start":30024540,"places":[{"name":"dot","owner":"Chen","fingerprint":"300aac55ea0ef85d",`
  + `"fridge":"Aurora","loaded_at":30024540,"unloaded_at":30026220,"start":30025560,`
  + `"end":30025920,"conditions":{"temperature_mk":10.000,"field_mt":900.000},`
  + `"instruments":["Lock-in"],"mount":"A","connections":[]}],"done":[],"emptied_at":{}}`
  + "\n"

// The qubit is alone in this lab, and gets C1, which is the only line that can carry 10 mA.
pub const two_line_lab = lab_of([
  FridgeEntry {
    ..aurora,
    lines: [
      LinesEntry { names: ["C1"], kind: "dc", max_current_ma: 20 },
      LinesEntry { names: ["C2"], kind: "dc", max_current_ma: 0.5 },
    ],
  },
])

pub const wired_qubit = SampleEntry {
  ..a_sample("qubit", "a"),
  owner: "Amara",
  lines: [NeedEntry { kind: "dc" }],
  ready: "2027-01-25",
  max_trapped: "2d",
}

// The qubit's plan as it's first saved, and as it's saved again on Wednesday, when it's done.
pub const promised_plan = "cooldowns plan 41a7ec00010dcf14\n"
  + `{"start":30024540,"places":[{"name":"qubit","owner":"Amara",`
  + `"fingerprint":"21f450968e430675","fridge":"Aurora","loaded_at":30024540,`
  + `"unloaded_at":30025860,"start":30025200,"end":30025560,`
  + `"conditions":{"temperature_mk":10.000,"field_mt":0.000},"instruments":[],"mount":"A",`
  + `"connections":[{"line":"C1"}],"cooling_at":30024600}],"done":[],"emptied_at":{},`
  + `"done_as":{}}`
  + "\n"

pub const done_plan = "cooldowns plan 5369aa9312a2bb03\n"
  + `{"start":30027420,"places":[],"done":["qubit"],"emptied_at":{"aurora":30025860},`
  + `"done_as":{"qubit":"21f450968e430675"}}`
  + "\n"

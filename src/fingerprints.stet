// Tells whether a sample's entry has been edited. Saved plans hold these, so they mustn't change.
import json
import xxh
import ./lab { Sample }

// This changes when a sample's entry is edited. It leaves out what the lab's file has a say in, and
// the order of the entry's lists.
pub fn of(sample: Sample) -> Text {
  var entry = Sample { ..sample, ready: 0, max_trapped: 0 }
  entry.mount_features.sort_by(feature => feature.key)
  entry.instruments.sort_by(kind => kind.key)
  entry.sweeps.sort_by(sweep => sweep.name)
  for edit need in entry.lines { need.features.sort_by(feature => feature.key) }
  entry.lines.sort_by(need => json.encode(need))
  xxh.xxh64(json.encode(entry)).hex(16)
}

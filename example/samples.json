[
  {
    "name": "transmon-7", "owner": "Amara", "size_mm": [30, 30, 15], "mount_features": ["shield"],
    "measuring_time": "3d", "deadline": "2027-01-22", "temperature_mk": [0, 20],
    "instruments": ["awg"],
    "lines": [
      {"kind": "drive", "port": "XY", "band_ghz": [4, 6], "attenuation_db": [60, 80]},
      {"kind": "readout", "port": "OUT", "band_ghz": [6, 7], "features": ["twpa"]},
      {"kind": "flux", "port": "Z", "current_ma": 2}
    ]
  },
  {
    "name": "nb-resonators", "owner": "Ben", "size_mm": [45, 25, 10],
    "measuring_time": "18h", "deadline": "2027-01-29", "temperature_mk": [0, 20],
    "instruments": ["vna"],
    "lines": [{"kind": "drive", "band_ghz": [4, 10]}, {"kind": "readout", "band_ghz": [4, 10]}]
  },
  {
    "name": "two-qubit-gate", "owner": "Amara", "size_mm": [35, 35, 20], "mount_features": ["shield"],
    "measuring_time": "5d", "ready": "2027-01-19", "deadline": "2027-02-05",
    "temperature_mk": [0, 15], "instruments": ["awg", "awg", "vna"],
    "lines": [
      {"kind": "drive", "port": "XY", "count": 2, "attenuation_db": [60, 80]},
      {"kind": "readout", "port": "OUT", "features": ["twpa"]},
      {"kind": "flux", "port": "Z", "count": 2, "current_ma": 3}
    ]
  },
  {
    "name": "spin-dot", "owner": "Chen", "size_mm": [15, 15, 5], "mount_features": ["magnet bore"],
    "measuring_time": "2d", "deadline": "2027-01-26", "max_trapped": "2d",
    "temperature_mk": [0, 50], "field_mt": [900, 1100], "instruments": ["awg", "lock-in"],
    "lines": [{"kind": "dc", "port": "gate", "count": 4}, {"kind": "drive", "port": "ESR"}]
  },
  {
    "name": "hall-bar", "owner": "Dana", "size_mm": [10, 10, 3], "mount_features": ["magnet bore"],
    "measuring_time": "20h", "deadline": "2027-01-29", "sweeps": ["field"],
    "temperature_mk": [0, 300], "field_mt": [-5000, 5000], "instruments": ["lock-in"],
    "lines": [
      {"kind": "dc", "port": "current", "count": 2, "current_ma": 10},
      {"kind": "dc", "port": "voltage", "count": 2}
    ]
  },
  {
    "name": "kinetic-film", "owner": "Ben", "size_mm": [20, 20, 8],
    "measuring_time": "12h", "deadline": "2027-02-12", "temperature_mk": [300, 400],
    "instruments": ["vna"],
    "lines": [{"kind": "drive", "band_ghz": [5, 7]}, {"kind": "readout", "band_ghz": [5, 7]}]
  }
]

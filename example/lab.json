{
  "start": "2027-01-11 09:00",
  "max_trapped": "3d",
  "working_hours": {
    "days": ["mon", "tue", "wed", "thu", "fri"], "from": "09:00", "until": "18:00",
    "holidays": ["2027-01-18"]
  },
  "instruments": [
    {"name": "VNA", "kind": "vna"},
    {"name": "AWG-1", "kind": "awg"},
    {"name": "AWG-2", "kind": "awg", "free_from": "2027-01-15"},
    {"name": "Lock-in", "kind": "lock-in"}
  ],
  "fridges": [
    {
      "name": "Aurora",
      "open_time": "4h", "cool_time": "36h", "warm_time": "24h", "settle_time": "3h",
      "temperature_mk": [10, 800],
      "mounts": [
        {"name": "Can", "size_mm": [40, 40, 60], "features": ["shield"]},
        {"name": "Plate-A", "size_mm": [60, 90, 40]},
        {"name": "Plate-B", "size_mm": [30, 50, 40]}
      ],
      "lines": [
        {"names": ["D1", "D2"], "kind": "drive", "band_ghz": [0.1, 18], "attenuation_db": 60},
        {"names": ["D3", "D4"], "kind": "drive", "band_ghz": [0.1, 8], "attenuation_db": 70},
        {"names": ["R1"], "kind": "readout", "band_ghz": [4, 8], "features": ["twpa"]},
        {"names": ["R2", "R3"], "kind": "readout", "band_ghz": [4, 12]},
        {"names": ["F1", "F2"], "kind": "flux", "band_ghz": [0, 1], "max_current_ma": 5}
      ]
    },
    {
      "name": "Boreas",
      "free_from": "2027-01-12",
      "open_time": "3h", "cool_time": "2d", "warm_time": "30h", "settle_time": "2h",
      "temperature_mk": [25, 1500], "field_mt": [-6000, 6000],
      "mounts": [
        {"name": "Bore-1", "size_mm": [20, 20, 30], "features": ["magnet bore"]},
        {"name": "Bore-2", "size_mm": [20, 20, 30], "features": ["magnet bore"]},
        {"name": "Shelf", "size_mm": [50, 50, 50]}
      ],
      "lines": [
        {"names": ["D1", "D2"], "kind": "drive", "band_ghz": [0.1, 12], "attenuation_db": 50},
        {"names": ["R1"], "kind": "readout", "band_ghz": [2, 10]},
        {"names": ["DC1", "DC2", "DC3", "DC4"], "kind": "dc", "max_current_ma": 1},
        {"names": ["DC5", "DC6", "DC7", "DC8"], "kind": "dc", "max_current_ma": 20}
      ]
    }
  ]
}

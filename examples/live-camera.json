{
  "stations": [
    {"name": "router", "x": 0, "y": 0},
    {"name": "laptop", "x": -7, "y": 0},
    {"name": "camera", "x": 7, "y": 0}
  ],
  "walls": [
    {"from": {"x": -3, "y": -4}, "to": {"x": -3, "y": 4}, "loss_db": 12},
    {"from": {"x": 3, "y": -4}, "to": {"x": 3, "y": 4}, "loss_db": 12}
  ],
  "traffic": [
    {"from": "laptop", "to": "router"},
    {"from": "camera", "to": "router", "mbps": 4, "lifetime_ms": 50}
  ],
  "rates": [
    {"mbps": 6, "min_snr_db": 9},
    {"mbps": 9, "min_snr_db": 10},
    {"mbps": 12, "min_snr_db": 12},
    {"mbps": 18, "min_snr_db": 14},
    {"mbps": 24, "min_snr_db": 17},
    {"mbps": 36, "min_snr_db": 21},
    {"mbps": 48, "min_snr_db": 25},
    {"mbps": 54, "min_snr_db": 26}
  ]
}

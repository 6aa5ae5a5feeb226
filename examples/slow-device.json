{
  "stations": [
    {"name": "router", "x": 0, "y": 0},
    {"name": "laptop", "x": 3, "y": 2},
    {"name": "phone", "x": -2, "y": 3},
    {"name": "old tablet", "x": 1, "y": -4, "max_mbps": 6}
  ],
  "traffic": [
    {"from": "router", "to": "laptop"},
    {"from": "router", "to": "phone"},
    {"from": "router", "to": "old tablet"}
  ],
  "rates": [
    {"mbps": 6, "min_snr_db": 9},
    {"mbps": 9, "min_snr_db": 10},
    {"mbps": 12, "min_snr_db": 12},
    {"mbps": 18, "min_snr_db": 14},
    {"mbps": 24, "min_snr_db": 17},
    {"mbps": 36, "min_snr_db": 21},
    {"mbps": 48, "min_snr_db": 25},
    {"mbps": 54, "min_snr_db": 26}
  ]
}

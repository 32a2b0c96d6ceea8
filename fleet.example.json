{
  "ship_speed": 1.5,
  "modem": { "packet_bytes": 32, "call_seconds": 1, "reply_seconds": 1.5, "max_range": 4000 },
  "robots": [
    { "name": "orca", "address": 1, "top_speed": 2.5, "surfaces_after_seconds": 60 },
    { "name": "manta", "address": 2, "top_speed": 1.5, "surfaces_after_seconds": 90 },
    { "name": "squid", "address": 3, "top_speed": 0.5, "surfaces_after_seconds": 180 }
  ]
}

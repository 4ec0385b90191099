{
  "probe": {"interval": "1s", "timeout": "500ms", "down_after": 1},
  "damping": {"penalty": 1000, "half_life": "5s", "suppress_above": 2500, "resume_below": 750},
  "links": [
    {"name": "leeds", "url": "http://127.0.0.1:8080/leeds"},
    {"name": "york", "url": "http://127.0.0.1:8080/york"}
  ],
  "windows": [
    {"start": "2026-03-01T01:00:00Z", "end": "2026-03-01T03:00:00Z", "links": ["york"]}
  ]
}

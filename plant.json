{
  "frames": [
    {"name": "studio", "address": "127.0.0.1:9401"},
    {"name": "core", "address": "127.0.0.1:9402"},
    {"name": "playout", "address": "127.0.0.1:9403"}
  ],
  "ties": [
    {"name": "SC1", "from": "studio", "output": 31, "to": "core", "input": 61},
    {"name": "SC2", "from": "studio", "output": 32, "to": "core", "input": 62},
    {"name": "CP1", "from": "core", "output": 61, "to": "playout", "input": 15},
    {"name": "CP2", "from": "core", "output": 62, "to": "playout", "input": 16}
  ]
}

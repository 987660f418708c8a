{
  "steps": [
    {
      "planned": {
        "name": "a",
        "action": "do a",
        "policy": {"timeout": 10000, "attempts": 1, "first_delay": 1000, "max_delay": 3600000},
        "undo": {"by": ["undo a", {"timeout": 10000, "attempts": 1, "first_delay": 1000, "max_delay": 3600000}]},
        "rank": 0
      },
      "forward": {"phase": {"succeeded": 7}, "sent": 1, "in_doubt": [1], "setbacks": 0},
      "backward": {"phase": "ready", "sent": 0, "in_doubt": [], "setbacks": 0}
    },
    {
      "planned": {
        "name": "b",
        "action": "do b",
        "policy": {"timeout": 10000, "attempts": 2, "first_delay": 1000, "max_delay": 3600000},
        "undo": {"by": ["undo b", {"timeout": 10000, "attempts": 2, "first_delay": 1000, "max_delay": 3600000}]},
        "rank": 2
      },
      "forward": {"phase": {"awaiting": "1970-01-01T00:00:10.000Z"}, "sent": 1, "in_doubt": [1], "setbacks": 0},
      "backward": {"phase": "ready", "sent": 0, "in_doubt": [], "setbacks": 0}
    },
    {
      "planned": {
        "name": "c",
        "action": "do c",
        "policy": {"timeout": 10000, "attempts": 1, "first_delay": 1000, "max_delay": 3600000},
        "undo": "impossible",
        "rank": 1
      },
      "forward": {"phase": {"awaiting": "1970-01-01T00:00:10.000Z"}, "sent": 1, "in_doubt": [1], "setbacks": 0},
      "backward": {"phase": "ready", "sent": 0, "in_doubt": [], "setbacks": 0}
    }
  ],
  "cause": "requested"
}

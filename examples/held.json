{
  "criteria": {
    "min_spare_seconds": 60,
    "min_made_percent": 90,
    "slow_after_seconds": 600,
    "broken_after_seconds": 1200
  },
  "stations": [
    {
      "name": "Olten",
      "platforms": ["1", "2"],
      "walkways": [
        {"from": "1", "to": "2", "seconds": 120, "step_free": false},
        {"from": "1", "to": "2", "seconds": 200, "step_free": true}
      ]
    },
    {
      "name": "Zofingen",
      "platforms": ["1", "2"],
      "walkways": [{"from": "1", "to": "2", "seconds": 90, "step_free": true}]
    }
  ],
  "trains": [
    {
      "name": "IC5",
      "every": "60",
      "stops": [
        {
          "station": "Olten", "platform": "1", "arrives": "58",
          "delay_seconds": [0, 20, 60, 61, 90, 120, 150, 170, 180, 181]
        }
      ]
    },
    {
      "name": "S8",
      "every": "60",
      "stops": [
        {"station": "Olten", "platform": "2", "departs": "01"},
        {
          "station": "Zofingen", "platform": "1", "arrives": "09",
          "delay_seconds": [0, 20, 60, 61], "recovery_seconds": 30
        }
      ]
    },
    {"name": "S28", "every": "60", "stops": [{"station": "Zofingen", "platform": "2", "departs": "13"}]}
  ],
  "promises": [
    {"station": "Olten", "from": "IC5", "to": "S8", "hold_seconds": 120},
    {"station": "Zofingen", "from": "S8", "to": "S28"}
  ]
}

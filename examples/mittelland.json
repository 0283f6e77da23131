{
  "period": "60:00",
  "criteria": {
    "min_spare_seconds": 60,
    "min_made_percent": 90,
    "slow_after_seconds": 600,
    "broken_after_seconds": 1200
  },
  "stations": [
    {
      "name": "Olten",
      "platforms": ["4", "7", "12"],
      "places": ["underpass"],
      "walkways": [
        {"from": "4", "to": "underpass", "seconds": 60, "step_free": false},
        {"from": "4", "to": "underpass", "seconds": 120, "step_free": true},
        {"from": "7", "to": "underpass", "seconds": 45, "step_free": false},
        {"from": "7", "to": "underpass", "seconds": 100, "step_free": true},
        {"from": "12", "to": "underpass", "seconds": 90, "step_free": false}
      ]
    },
    {
      "name": "Zofingen",
      "platforms": ["1", "3"],
      "walkways": [{"from": "1", "to": "3", "seconds": 90, "step_free": true}]
    }
  ],
  "trains": [
    {
      "name": "IC5",
      "every": "30",
      "stops": [
        {
          "station": "Olten", "platform": "7", "arrives": "28", "departs": "30",
          "delay_seconds": [-15, 0, 0, 10, 20, 25, 40, 55, 90, 150]
        }
      ]
    },
    {
      "name": "S8",
      "every": "30",
      "stops": [
        {"station": "Olten", "platform": "4", "departs": "01"},
        {"station": "Zofingen", "platform": "1", "arrives": "09", "delay_seconds": [0, 5, 20, 30]}
      ]
    },
    {"name": "RE12", "every": "60", "stops": [{"station": "Olten", "platform": "12", "departs": "11"}]},
    {"name": "S28", "every": "30", "stops": [{"station": "Zofingen", "platform": "3", "departs": "13"}]}
  ],
  "promises": [
    {"station": "Olten", "from": "IC5", "to": "S8"},
    {"station": "Olten", "from": "IC5", "to": "RE12", "arrives": "58"},
    {"station": "Zofingen", "from": "S8", "to": "S28"}
  ]
}

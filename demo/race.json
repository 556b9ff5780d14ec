{
  "course": [
    {"name": "Start", "mat": "line", "meters": 0},
    {"name": "10K", "mat": "park", "meters": 10000},
    {"name": "Bridge out", "mat": "bridge", "meters": 17000},
    {"name": "Turnaround", "mat": "turn", "meters": 21098},
    {"name": "Bridge back", "mat": "bridge", "meters": 25196},
    {"name": "35K", "mat": "mill", "meters": 35000},
    {"name": "Finish", "mat": "line", "meters": 42195}
  ],
  "waves": {"red": "2027-04-11T09:00:00+02:00", "blue": "2027-04-11T09:20:00+02:00"},
  "outages": [
    {"mat": "mill", "from": "2027-04-11T13:00:00+02:00", "until": "2027-04-11T13:30:00+02:00", "note": "flat battery"}
  ],
  "criteria": {"nearby_window": "3:00", "min_nearby": 3}
}

{
  "name": "WH-0117, Asha Devi",
  "bags": [{"count": 118, "net_kg": 50}, {"count": 1, "net_kg": 32.5}],
  "moisture_percent": [13.2, 13.6, 13.4],
  "samples": [
    {"weight_mg": 500000, "picked_mg": {"stones": 3100, "chaff": 4400}, "rest_mg": 492200},
    {"weight_mg": 100000, "picked_mg": {"broken": 2600}, "rest_mg": 97350},
    {"weight_mg": 20000, "picked_mg": {"damaged": 260, "weevilled": 90}, "rest_mg": 19630}
  ]
}

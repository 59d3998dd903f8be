{
  "weather_station": "http://127.0.0.1:8350/station",
  "households": [
    {"name": "Ridge Farm", "meter": "http://127.0.0.1:8350/meters/0", "limit_db": 35, "background_db": 24},
    {"name": "Creek House", "meter": "http://127.0.0.1:8350/meters/1", "limit_db": 38, "background_db": 24}
  ],
  "machines": [
    {"name": "Dozer 1", "production": 200, "slow_production": 120},
    {"name": "Truck 7", "production": 400, "slow_production": 250},
    {"name": "Crusher", "production": 900}
  ]
}

{
  "start": "2027-07-01",
  "days": 1,
  "warm_up_days": 0,
  "products": [
    {"name": "red", "shelf_life_days": 5, "types": [{"name": "O-", "collected_per_day": 6}]}
  ],
  "hospitals": [
    {"name": "West", "shipping_days": 1, "demand": []},
    {"name": "East", "shipping_days": 1, "demand": []},
    {"name": "North", "shipping_days": 2, "demand": []}
  ],
  "policies": [{"name": "p", "stock": [{"units": 2}, {"hospitals": ["East"], "units": 4}]}]
}

{
  "start": "2027-07-01",
  "days": 120,
  "warm_up_days": 30,
  "products": [
    {
      "name": "red",
      "shelf_life_days": 14,
      "scarce": ["O-"],
      "types": [{"name": "O-", "collected_per_day": 6}]
    }
  ],
  "hospitals": [
    {
      "name": "Town",
      "shipping_days": 1,
      "demand": [{"product": "red", "type": "O-", "patients_per_day": 1}]
    }
  ],
  "closures": [{"hospitals": ["Town"], "season": {"from": "08-02", "to": "08-03"}, "days": 2}],
  "policies": [
    {"name": "twice", "stock": [{"units": 8}], "schedule": [{"weekdays": ["mon", "thu"]}]},
    {
      "name": "twice 0",
      "stock": [{"units": 8, "min_days_left": 0}],
      "schedule": [{"weekdays": ["mon", "thu"]}]
    },
    {"name": "weekly", "stock": [{"units": 8}], "schedule": [{"weekdays": ["thu"]}]},
    {
      "name": "weekly 6",
      "stock": [{"units": 8, "min_days_left": 6}],
      "schedule": [{"weekdays": ["thu"]}]
    },
    {"name": "daily", "stock": [{"units": 8}]}
  ]
}

{
  "start": "2028-01-03",
  "days": 28,
  "warm_up_days": 14,
  "products": [
    {
      "name": "red",
      "shelf_life_days": 14,
      "scarce": ["O-"],
      "types": [
        {"name": "O-", "collected_per_day": 1},
        {"name": "A+", "collected_per_day": 2, "accepts": ["O-"]}
      ]
    }
  ],
  "hospitals": [
    {
      "name": "City",
      "shipping_days": 0,
      "demand": [
        {"product": "red", "type": "A+", "patients_per_day": 1.5},
        {"product": "red", "type": "O-", "patients_per_day": 0.4}
      ]
    },
    {
      "name": "North",
      "shipping_days": 2,
      "demand": [
        {"product": "red", "type": "A+", "patients_per_day": 0.3},
        {"product": "red", "type": "O-", "patients_per_day": 0.2}
      ]
    }
  ],
  "closures": [{"hospitals": ["North"], "season": {"from": "01-12", "to": "01-24"}}],
  "policies": [
    {
      "name": "road",
      "stock": [{"days_of_demand": 4}, {"hospitals": ["North"], "units": 2}],
      "returns": [{"hospitals": ["North"], "to": "City", "days_left": 5}],
      "schedule": [{"hospitals": ["North"], "weekdays": ["tue"]}]
    },
    {
      "name": "urgent",
      "stock": [{"days_of_demand": 4}, {"hospitals": ["North"], "units": 2}],
      "returns": [{"hospitals": ["North"], "to": "City", "days_left": 5}],
      "schedule": [{"hospitals": ["North"], "weekdays": ["tue"]}],
      "urgent": [
        {
          "hospitals": ["North"],
          "types": ["O-"],
          "floor": 1,
          "sources": [
            {"from": "City", "shipping_days": 0, "keep": 1},
            {"from": "center", "shipping_days": 0, "by_air": true}
          ]
        }
      ]
    }
  ]
}

{
  "start": "2027-07-01",
  "days": 365,
  "products": [
    {"name": "red", "shelf_life_days": 42, "types": [{"name": "O-", "collected_per_day": 2.3}]}
  ],
  "hospitals": [
    {
      "name": "City",
      "shipping_days": 0,
      "demand": [{"product": "red", "type": "O-", "patients_per_day": 2}]
    },
    {
      "name": "Town",
      "shipping_days": 1,
      "demand": [{"product": "red", "type": "O-", "patients_per_day": 0.2}]
    }
  ],
  "policies": [
    {
      "name": "last",
      "stock": [{"units": 8}],
      "returns": [{"types": ["O-"], "to": "City", "days_left": 12}]
    },
    {
      "name": "both",
      "stock": [{"units": 8}],
      "returns": [
        {"to": "Town", "days_left": 12},
        {"types": ["O-"], "to": "City", "days_left": 12}
      ]
    }
  ]
}

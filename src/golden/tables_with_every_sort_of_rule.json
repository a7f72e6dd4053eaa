{
  "start": "2027-07-01",
  "days": 30,
  "warm_up_days": 10,
  "products": [
    {
      "name": "red",
      "shelf_life_days": 10,
      "types": [
        {"name": "O-", "collected_per_day": 1, "patient_share": 1},
        {"name": "O+", "collected_per_day": 1.5, "patient_share": 3, "accepts": ["O-"]}
      ]
    }
  ],
  "hospitals": [
    {"name": "City", "shipping_days": 0, "demand": [{"product": "red", "patients_per_day": 2}]},
    {
      "name": "Town",
      "shipping_days": 1,
      "demand": [{"product": "red", "patients_per_day": 0.2, "units_per_patient": 2}]
    }
  ],
  "policies": [
    {"name": "plain", "stock": [{"units": 3}]},
    {
      "name": "full",
      "stock": [{"units": 2, "days_of_demand": 3}],
      "reserve": [{"types": ["O-"], "last_units": 1}],
      "returns": [{"to": "City", "days_left": 4}],
      "schedule": [{"hospitals": ["Town"], "weekdays": ["mon", "thu"]}],
      "urgent": [
        {
          "hospitals": ["Town"],
          "floor": 2,
          "sources": [
            {"from": "City", "shipping_days": 1, "keep": 2},
            {"from": "center", "shipping_days": 0, "by_air": true}
          ]
        }
      ]
    }
  ]
}

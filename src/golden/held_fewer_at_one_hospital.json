{
  "start": "2027-03-01",
  "days": 40,
  "warm_up_days": 20,
  "products": [
    {
      "name": "red",
      "shelf_life_days": 14,
      "scarce": ["O-"],
      "types": [
        {"name": "O-", "collected_per_day": 2},
        {"name": "O+", "collected_per_day": 2, "accepts": ["O-"]}
      ]
    }
  ],
  "hospitals": [
    {
      "name": "Brandon",
      "shipping_days": 1,
      "demand": [
        {"product": "red", "type": "O+", "patients_per_day": 1, "units_per_patient": 2},
        {"product": "red", "type": "O-", "patients_per_day": 0.3, "units_per_patient": 2}
      ]
    },
    {
      "name": "Gillam",
      "shipping_days": 2,
      "demand": [
        {"product": "red", "type": "O+", "patients_per_day": 0.3, "units_per_patient": 2},
        {"product": "red", "type": "O-", "patients_per_day": 0.1, "units_per_patient": 2}
      ]
    }
  ],
  "policies": [
    {"name": "all", "stock": [{"units": 3}, {"types": ["O-"], "units": 6}], "reserve": [{}]},
    {
      "name": "mixed",
      "stock": [{"units": 3}, {"types": ["O-"], "units": 6}],
      "reserve": [
        {"last_units": 4, "until_days_left": 3},
        {"hospitals": ["Gillam"], "last_units": 1}
      ]
    }
  ]
}

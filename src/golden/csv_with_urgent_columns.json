{
  "start": "2027-07-01",
  "days": 10,
  "warm_up_days": 5,
  "products": [
    {
      "name": "red",
      "shelf_life_days": 10,
      "types": [
        {"name": "O-", "collected_per_day": 1, "patient_share": 1},
        {"name": "O+", "collected_per_day": 1.5, "patient_share": 3, "accepts": ["O-"]}
      ]
    }
  ],
  "hospitals": [
    {"name": "City", "shipping_days": 0, "demand": [{"product": "red", "patients_per_day": 2}]},
    {
      "name": "Town",
      "shipping_days": 1,
      "demand": [{"product": "red", "patients_per_day": 0.2, "units_per_patient": 2}]
    }
  ],
  "policies": [
    {"name": "lean, daily", "stock": [{"units": 1}]},
    {"name": "no floor", "stock": [{"units": 1}], "urgent": [{"floor": 0}]}
  ]
}

{
  "start": "2027-03-01",
  "days": 1,
  "warm_up_days": 0,
  "products": [
    {
      "name": "red",
      "shelf_life_days": 10,
      "scarce": ["O-"],
      "types": [
        {"name": "O-", "collected_per_day": 3},
        {"name": "O+", "collected_per_day": 2, "accepts": ["O-"]},
        {"name": "A+", "collected_per_day": 0, "accepts": ["O-", "O+"]}
      ]
    }
  ],
  "hospitals": [
    {
      "name": "Brandon",
      "shipping_days": 0,
      "demand": [{"product": "red", "type": "A+", "patients_per_day": 1, "units_per_patient": 4}]
    }
  ],
  "policies": [{"name": "p", "stock": [{"units": 3}], "reserve": [{"last_units": 1}]}]
}

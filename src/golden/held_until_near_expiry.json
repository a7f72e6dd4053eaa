{
  "start": "2027-03-01",
  "days": 4,
  "warm_up_days": 0,
  "products": [
    {
      "name": "red",
      "shelf_life_days": 4,
      "scarce": ["O-"],
      "types": [
        {"name": "O-", "collected_per_day": 1},
        {"name": "O+", "collected_per_day": 0, "accepts": ["O-"]}
      ]
    }
  ],
  "hospitals": [
    {
      "name": "Gillam",
      "shipping_days": 1,
      "demand": [{"product": "red", "type": "O+", "patients_per_day": 0.6, "units_per_patient": 3}]
    }
  ],
  "policies": [
    {
      "name": "p",
      "stock": [{"types": ["O-"], "units": 4}],
      "reserve": [{"last_units": 3, "until_days_left": 1}]
    }
  ]
}

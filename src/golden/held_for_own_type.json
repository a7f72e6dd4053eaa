{
  "start": "2027-03-01",
  "days": 2,
  "warm_up_days": 0,
  "products": [
    {
      "name": "red",
      "shelf_life_days": 10,
      "scarce": ["O-"],
      "types": [
        {"name": "O-", "collected_per_day": 2},
        {"name": "O+", "collected_per_day": 0, "accepts": ["O-"]}
      ]
    }
  ],
  "hospitals": [
    {
      "name": "Gillam",
      "shipping_days": 0,
      "demand": [
        {"product": "red", "type": "O+", "patients_per_day": 0.6, "units_per_patient": 2},
        {"product": "red", "type": "O-", "patients_per_day": 1, "units_per_patient": 1}
      ]
    }
  ],
  "policies": [
    {
      "name": "p",
      "stock": [{"types": ["O-"], "units": 4}],
      "reserve": [{"last_units": 2}],
      "schedule": [{"weekdays": ["mon"]}]
    }
  ]
}

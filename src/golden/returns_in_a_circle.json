{
  "start": "2027-07-01",
  "days": 90,
  "warm_up_days": 0,
  "products": [
    {
      "name": "red",
      "shelf_life_days": 14,
      "scarce": ["O-"],
      "types": [{"name": "O-", "collected_per_day": 2.5}, {"name": "O+", "collected_per_day": 2.5}]
    }
  ],
  "hospitals": [
    {
      "name": "City",
      "shipping_days": 0,
      "demand": [
        {"product": "red", "type": "O-", "patients_per_day": 1.5},
        {"product": "red", "type": "O+", "patients_per_day": 0.2}
      ]
    },
    {
      "name": "Town",
      "shipping_days": 1,
      "demand": [
        {"product": "red", "type": "O-", "patients_per_day": 0.2},
        {"product": "red", "type": "O+", "patients_per_day": 1.5}
      ]
    },
    {
      "name": "North",
      "shipping_days": 1,
      "demand": [
        {"product": "red", "type": "O-", "patients_per_day": 0.1},
        {"product": "red", "type": "O+", "patients_per_day": 0.1}
      ]
    }
  ],
  "policies": [
    {
      "name": "circle",
      "stock": [{"units": 4}],
      "returns": [
        {"hospitals": ["North"], "to": "Town", "days_left": 7},
        {"hospitals": ["Town"], "to": "City", "days_left": 7},
        {"hospitals": ["City"], "to": "North", "days_left": 7, "types": ["O-"]}
      ]
    }
  ]
}

{
  "start": "2027-03-01",
  "days": 3,
  "warm_up_days": 0,
  "products": [
    {
      "name": "red",
      "shelf_life_days": 5,
      "scarce": ["O-"],
      "types": [
        {"name": "O-", "collected_per_day": 1.5},
        {"name": "O+", "collected_per_day": 1, "accepts": ["O-"]}
      ]
    }
  ],
  "hospitals": [
    {"name": "Winnipeg", "shipping_days": 0, "demand": []},
    {
      "name": "Thompson",
      "shipping_days": 0,
      "demand": [
        {"product": "red", "type": "O+", "patients_per_day": 0.01, "units_per_patient": 1}
      ]
    },
    {"name": "Gillam", "shipping_days": 2, "demand": []}
  ],
  "policies": [
    {
      "name": "p",
      "stock": [
        {"hospitals": ["Thompson"], "units": 3, "season": {"from": "03-01", "to": "03-01"}}
      ],
      "reserve": [{"types": ["O-"], "last_units": 3}],
      "returns": [{"hospitals": ["Thompson"], "types": ["O-"], "to": "Winnipeg", "days_left": 3}],
      "urgent": [
        {
          "hospitals": ["Gillam"],
          "types": ["O-"],
          "floor": 1,
          "sources": [{"from": "Thompson", "shipping_days": 0}]
        }
      ]
    }
  ]
}

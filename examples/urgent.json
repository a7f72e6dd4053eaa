{
  "start": "2027-07-01",
  "days": 365,
  "products": [
    {
      "name": "red cells",
      "shelf_life_days": 42,
      "scarce": ["O-"],
      "types": [
        {"name": "O+", "collected_per_day": 5.2, "patient_share": 85, "accepts": ["O-"]},
        {"name": "O-", "collected_per_day": 1.3, "patient_share": 15}
      ]
    }
  ],
  "hospitals": [
    {"name": "Brandon", "shipping_days": 1, "demand": [
      {"product": "red cells", "patients_per_day": 2.2, "units_per_patient": 2}
    ]},
    {"name": "Thompson", "shipping_days": 1, "demand": [
      {"product": "red cells", "patients_per_day": 0.5, "units_per_patient": 2}
    ]},
    {"name": "Gillam", "shipping_days": 2, "demand": [
      {"product": "red cells", "patients_per_day": 0.1, "units_per_patient": 2}
    ]},
    {"name": "Lynn Lake", "shipping_days": 3, "demand": [
      {"product": "red cells", "patients_per_day": 0.1, "units_per_patient": 2}
    ]}
  ],
  "closures": [
    {"hospitals": ["Gillam"], "season": {"from": "12-01", "to": "03-15"}, "chance_per_day": 0.04, "days": 6},
    {"hospitals": ["Lynn Lake"], "season": {"from": "01-10", "to": "01-31"}}
  ],
  "policies": [
    {
      "name": "lean",
      "stock": [
        {"days_of_demand": 7, "units": 8},
        {"hospitals": ["Gillam", "Lynn Lake"], "units": 3, "send": "freshest"}
      ],
      "schedule": [{"hospitals": ["Gillam", "Lynn Lake"], "weekdays": ["tue"]}]
    },
    {
      "name": "deep",
      "stock": [
        {"days_of_demand": 7, "units": 8},
        {"hospitals": ["Gillam", "Lynn Lake"], "units": 8, "send": "freshest"}
      ],
      "schedule": [{"hospitals": ["Gillam", "Lynn Lake"], "weekdays": ["tue"]}]
    },
    {
      "name": "urgent",
      "stock": [
        {"days_of_demand": 7, "units": 8},
        {"hospitals": ["Gillam", "Lynn Lake"], "units": 3, "send": "freshest"}
      ],
      "schedule": [{"hospitals": ["Gillam", "Lynn Lake"], "weekdays": ["tue"]}],
      "urgent": [
        {"hospitals": ["Gillam", "Lynn Lake"], "floor": 2, "sources": [
          {"from": "Thompson", "shipping_days": 1, "keep": 4},
          {"from": "center", "shipping_days": 0, "by_air": true}
        ]}
      ]
    }
  ]
}

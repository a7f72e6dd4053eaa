{
  "start": "2027-07-01",
  "days": 365,
  "warm_up_days": 1095,
  "products": [
    {
      "name": "red cells",
      "shelf_life_days": 42,
      "scarce": ["O-"],
      "types": [
        {"name": "O+", "collected_per_day": 13.2, "patient_share": 39, "accepts": ["O-"]},
        {"name": "O-", "collected_per_day": 3.0, "patient_share": 7},
        {"name": "A+", "collected_per_day": 11.9, "patient_share": 36, "accepts": ["A-", "O+", "O-"]},
        {"name": "A-", "collected_per_day": 2.0, "patient_share": 6, "accepts": ["O-"]},
        {"name": "B+", "collected_per_day": 2.5, "patient_share": 7.6, "accepts": ["B-", "O+", "O-"]},
        {"name": "B-", "collected_per_day": 0.45, "patient_share": 1.4, "accepts": ["O-"]},
        {"name": "AB+", "collected_per_day": 0.8, "patient_share": 2.5, "accepts": ["AB-", "A+", "B+", "A-", "B-", "O+", "O-"]},
        {"name": "AB-", "collected_per_day": 0.15, "patient_share": 0.5, "accepts": ["A-", "B-", "O-"]}
      ]
    },
    {
      "name": "platelets",
      "shelf_life_days": 7,
      "scarce": [],
      "types": [
        {"name": "A", "collected_per_day": 2.4, "patient_share": 54, "accepts": ["O"]},
        {"name": "O", "collected_per_day": 2.1, "patient_share": 46, "accepts": ["A"]}
      ]
    }
  ],
  "hospitals": [
    {"name": "Winnipeg", "shipping_days": 0, "demand": [
      {"product": "red cells", "patients_per_day": 13, "units_per_patient": 2},
      {"product": "red cells", "type": "O-", "patients_per_day": 0.15, "units_per_patient": 4},
      {"product": "platelets", "patients_per_day": 3.5}
    ]},
    {"name": "Brandon", "shipping_days": 1, "demand": [
      {"product": "red cells", "patients_per_day": 2.2, "units_per_patient": 2}
    ]},
    {"name": "Thompson", "shipping_days": 1, "demand": [
      {"product": "red cells", "patients_per_day": 0.5, "units_per_patient": 2}
    ]},
    {"name": "Gillam", "shipping_days": 2, "demand": [
      {"product": "red cells", "patients_per_day": 0.05, "units_per_patient": 2},
      {"product": "red cells", "type": "O-", "patients_per_day": 0.005, "units_per_patient": 4}
    ]},
    {"name": "Lynn Lake", "shipping_days": 3, "demand": [
      {"product": "red cells", "patients_per_day": 0.04, "units_per_patient": 2},
      {"product": "red cells", "type": "O-", "patients_per_day": 0.005, "units_per_patient": 4}
    ]}
  ],
  "closures": [
    {"hospitals": ["Thompson", "Gillam", "Lynn Lake"], "season": {"from": "11-15", "to": "03-31"}, "chance_per_day": 0.03, "days": 3},
    {"hospitals": ["Gillam"], "season": {"from": "12-01", "to": "03-15"}, "chance_per_day": 0.04, "days": 6},
    {"hospitals": ["Lynn Lake"], "season": {"from": "01-10", "to": "01-31"}}
  ],
  "policies": [
    {
      "name": "lean",
      "stock": [
        {"days_of_demand": 4},
        {"hospitals": ["Thompson", "Gillam", "Lynn Lake"], "days_of_demand": 4, "send": "freshest"},
        {"product": "platelets", "days_of_demand": 2}
      ]
    },
    {
      "name": "deep",
      "stock": [
        {"days_of_demand": 10},
        {"product": "platelets", "days_of_demand": 4},
        {"hospitals": ["Thompson"], "days_of_demand": 10, "send": "freshest"},
        {"hospitals": ["Gillam", "Lynn Lake"], "units": 0},
        {"hospitals": ["Thompson", "Gillam", "Lynn Lake"], "types": ["O+", "O-"], "units": 6, "send": "freshest"}
      ]
    },
    {
      "name": "save O-",
      "stock": [
        {"days_of_demand": 10},
        {"product": "platelets", "days_of_demand": 4},
        {"hospitals": ["Thompson"], "days_of_demand": 10, "send": "freshest"},
        {"hospitals": ["Gillam", "Lynn Lake"], "units": 0},
        {"hospitals": ["Thompson", "Gillam", "Lynn Lake"], "types": ["O+", "O-"], "units": 6, "send": "freshest"}
      ],
      "reserve": [{"hospitals": ["Winnipeg", "Brandon"], "types": ["O-"], "until_days_left": 7}]
    },
    {
      "name": "rotate",
      "stock": [
        {"days_of_demand": 10},
        {"product": "platelets", "days_of_demand": 4},
        {"hospitals": ["Thompson"], "days_of_demand": 10, "send": "freshest"},
        {"hospitals": ["Gillam", "Lynn Lake"], "units": 0},
        {"hospitals": ["Thompson", "Gillam", "Lynn Lake"], "types": ["O+", "O-"], "units": 6, "send": "freshest"}
      ],
      "returns": [{"hospitals": ["Thompson", "Gillam", "Lynn Lake"], "product": "red cells", "to": "Winnipeg", "days_left": 12}]
    },
    {
      "name": "weekly",
      "stock": [
        {"days_of_demand": 10},
        {"product": "platelets", "days_of_demand": 4},
        {"hospitals": ["Thompson"], "days_of_demand": 10, "send": "freshest"},
        {"hospitals": ["Gillam", "Lynn Lake"], "units": 0},
        {"hospitals": ["Thompson", "Gillam", "Lynn Lake"], "types": ["O+", "O-"], "units": 6, "send": "freshest"},
        {"hospitals": ["Gillam", "Lynn Lake"], "types": ["O-"], "units": 9, "send": "freshest", "season": {"from": "11-01", "to": "03-31"}}
      ],
      "returns": [{"hospitals": ["Thompson", "Gillam", "Lynn Lake"], "product": "red cells", "to": "Winnipeg", "days_left": 16}],
      "schedule": [
        {"hospitals": ["Brandon", "Thompson"], "weekdays": ["mon", "thu"]},
        {"hospitals": ["Gillam", "Lynn Lake"], "weekdays": ["tue"]}
      ]
    }
  ]
}

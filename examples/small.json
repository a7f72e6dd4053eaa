{
  "start": "2027-07-01",
  "days": 365,
  "products": [
    {"name": "red cells", "shelf_life_days": 42, "scarce": ["O-"], "types": [
      {"name": "O+", "collected_per_day": 3, "patient_share": 85, "accepts": ["O-"]},
      {"name": "O-", "collected_per_day": 0.7, "patient_share": 15}
    ]}
  ],
  "hospitals": [
    {"name": "City", "shipping_days": 0, "demand": [
      {"product": "red cells", "patients_per_day": 3}
    ]},
    {"name": "North", "shipping_days": 2, "demand": [
      {"product": "red cells", "patients_per_day": 0.15, "units_per_patient": 2}
    ]}
  ],
  "closures": [{"hospitals": ["North"], "season": {"from": "01-10", "to": "01-31"}}],
  "policies": [
    {"name": "lean", "stock": [{"days_of_demand": 5, "units": 2}]},
    {"name": "deep", "stock": [{"days_of_demand": 5, "units": 8}]}
  ]
}

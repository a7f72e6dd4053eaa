{
  "start": "2027-07-01",
  "days": 30,
  "warm_up_days": 10,
  "products": [
    {
      "name": "red",
      "shelf_life_days": 10,
      "types": [
        {"name": "O+", "collected_per_day": 6, "patient_share": 6},
        {"name": "O-", "collected_per_day": 1, "patient_share": 1},
        {"name": "B-", "collected_per_day": 1, "patient_share": 1},
        {"name": "AB-", "collected_per_day": 0, "patient_share": 1}
      ]
    },
    {
      "name": "platelets",
      "shelf_life_days": 5,
      "types": [{"name": "A", "collected_per_day": 0, "patient_share": 1}]
    }
  ],
  "hospitals": [
    {
      "name": "City",
      "shipping_days": 0,
      "demand": [
        {"product": "red", "patients_per_day": 4.5},
        {"product": "platelets", "patients_per_day": 0.1}
      ]
    }
  ],
  "policies": [{"name": "p", "stock": [{"units": 5}]}]
}

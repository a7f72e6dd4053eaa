{
  "start": "2027-07-01",
  "days": 10,
  "warm_up_days": 5,
  "products": [
    {"name": "red", "shelf_life_days": 10, "types": [{"name": "O-", "collected_per_day": 3}]}
  ],
  "hospitals": [
    {
      "name": "Town",
      "shipping_days": 0,
      "demand": [{"product": "red", "patients_per_day": 0.3, "type": "O-"}]
    }
  ],
  "policies": [{"name": "p", "stock": [{"units": 2}]}]
}

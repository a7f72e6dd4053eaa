{
  "start": "2027-07-01",
  "days": 1,
  "warm_up_days": 0,
  "products": [
    {"name": "red", "shelf_life_days": 5, "types": [{"name": "O-", "collected_per_day": 1}]}
  ],
  "hospitals": [{"name": "Town", "shipping_days": 1, "demand": []}],
  "policies": [
    {
      "name": "p",
      "stock": [],
      "urgent": [
        {"floor": 0, "sources": [{"from": "Churchill", "shipping_days": 1}]},
        {"floor": 0}
      ]
    }
  ]
}

{
  "start": "2028-01-03",
  "days": 5,
  "warm_up_days": 0,
  "products": [
    {
      "name": "red",
      "shelf_life_days": 10,
      "scarce": ["O-"],
      "types": [{"name": "O-", "collected_per_day": 1.5}]
    }
  ],
  "hospitals": [
    {
      "name": "North",
      "shipping_days": 2,
      "demand": [{"product": "red", "type": "O-", "patients_per_day": 0.5}]
    }
  ],
  "closures": [{"hospitals": ["North"], "season": {"from": "01-05", "to": "01-06"}}],
  "policies": [
    {
      "name": "p",
      "stock": [{"units": 2}],
      "schedule": [{"weekdays": ["mon"]}],
      "urgent": [
        {
          "floor": 1,
          "sources": [
            {"from": "center", "shipping_days": 1},
            {"from": "center", "shipping_days": 0, "by_air": true}
          ]
        }
      ]
    }
  ]
}

{
  "start": "2028-01-03",
  "days": 1,
  "warm_up_days": 0,
  "products": [
    {
      "name": "red",
      "shelf_life_days": 10,
      "scarce": ["O-"],
      "types": [{"name": "O-", "collected_per_day": 4}]
    }
  ],
  "hospitals": [
    {"name": "Town", "shipping_days": 1, "demand": []},
    {"name": "East", "shipping_days": 3, "demand": []},
    {"name": "West", "shipping_days": 3, "demand": []}
  ],
  "policies": [
    {
      "name": "p",
      "stock": [{"units": 5}],
      "urgent": [
        {
          "floor": 2,
          "sources": [{"from": "center", "shipping_days": 0, "by_air": true, "keep": 1}]
        }
      ]
    }
  ]
}

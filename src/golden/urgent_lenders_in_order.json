{
  "start": "2028-01-03",
  "days": 2,
  "warm_up_days": 0,
  "products": [
    {
      "name": "red",
      "shelf_life_days": 10,
      "scarce": ["O-"],
      "types": [{"name": "O-", "collected_per_day": 4}]
    }
  ],
  "hospitals": [
    {"name": "City", "shipping_days": 0, "demand": []},
    {"name": "Town", "shipping_days": 0, "demand": []},
    {"name": "North", "shipping_days": 3, "demand": []}
  ],
  "policies": [
    {
      "name": "p",
      "stock": [{"hospitals": ["City", "Town"], "units": 3}],
      "urgent": [
        {"hospitals": ["Town"], "floor": 2, "sources": [{"from": "North", "shipping_days": 1}]},
        {
          "hospitals": ["North"],
          "floor": 4,
          "sources": [
            {"from": "North", "shipping_days": 0},
            {"from": "Town", "shipping_days": 0},
            {"from": "City", "shipping_days": 1, "keep": 1}
          ]
        }
      ]
    }
  ]
}

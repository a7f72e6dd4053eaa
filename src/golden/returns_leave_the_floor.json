{
  "start": "2028-01-03",
  "days": 3,
  "warm_up_days": 0,
  "products": [
    {
      "name": "red",
      "shelf_life_days": 2,
      "scarce": ["O-"],
      "types": [{"name": "O-", "collected_per_day": 1.5}]
    }
  ],
  "hospitals": [
    {"name": "City", "shipping_days": 0, "demand": []},
    {"name": "North", "shipping_days": 0, "demand": []}
  ],
  "policies": [
    {
      "name": "p",
      "stock": [{"hospitals": ["North"], "units": 3, "season": {"from": "01-03", "to": "01-03"}}],
      "returns": [{"to": "City", "days_left": 1}],
      "urgent": [
        {"hospitals": ["North"], "floor": 2, "sources": [{"from": "center", "shipping_days": 1}]}
      ]
    }
  ]
}

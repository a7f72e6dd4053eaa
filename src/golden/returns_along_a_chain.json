{
  "start": "2027-07-03",
  "days": 9,
  "warm_up_days": 2,
  "products": [
    {"name": "red", "shelf_life_days": 8, "types": [{"name": "O-", "collected_per_day": 2}]}
  ],
  "hospitals": [
    {"name": "City", "shipping_days": 0, "demand": []},
    {"name": "Town", "shipping_days": 1, "demand": []},
    {"name": "North", "shipping_days": 2, "demand": []}
  ],
  "policies": [
    {
      "name": "p",
      "stock": [
        {
          "hospitals": ["North"],
          "units": 1,
          "send": "oldest",
          "season": {"from": "07-01", "to": "07-01"}
        }
      ],
      "returns": [
        {"hospitals": ["North"], "to": "Town", "days_left": 5},
        {"hospitals": ["Town"], "to": "City", "days_left": 1}
      ]
    }
  ]
}

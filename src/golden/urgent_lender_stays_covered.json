{
  "start": "2028-01-03",
  "days": 2,
  "warm_up_days": 0,
  "products": [
    {
      "name": "red",
      "shelf_life_days": 10,
      "scarce": ["O-"],
      "types": [
        {"name": "O-", "collected_per_day": 3},
        {"name": "A+", "collected_per_day": 3, "accepts": ["O-"]}
      ]
    }
  ],
  "hospitals": [
    {
      "name": "Town",
      "shipping_days": 0,
      "demand": [{"product": "red", "type": "A+", "patients_per_day": 0.001}]
    },
    {"name": "North", "shipping_days": 2, "demand": []}
  ],
  "policies": [
    {
      "name": "covered",
      "stock": [{"hospitals": ["Town"], "units": 2}],
      "urgent": [
        {
          "hospitals": ["North"],
          "types": ["A+"],
          "floor": 2,
          "sources": [{"from": "Town", "shipping_days": 0}]
        }
      ]
    },
    {
      "name": "reserved",
      "stock": [{"hospitals": ["Town"], "units": 2}],
      "reserve": [{"types": ["O-"]}],
      "urgent": [
        {
          "hospitals": ["North"],
          "types": ["A+"],
          "floor": 2,
          "sources": [{"from": "Town", "shipping_days": 0}]
        }
      ]
    },
    {
      "name": "alone",
      "stock": [{"hospitals": ["Town"], "units": 2, "types": ["A+"]}],
      "urgent": [
        {
          "hospitals": ["North"],
          "types": ["A+"],
          "floor": 2,
          "sources": [{"from": "Town", "shipping_days": 0}]
        }
      ]
    },
    {
      "name": "off",
      "stock": [{"hospitals": ["Town"], "units": 2}],
      "urgent": [
        {
          "hospitals": ["North"],
          "types": ["A+"],
          "floor": 2,
          "sources": [{"from": "Town", "shipping_days": 0}]
        },
        {"floor": 0}
      ]
    }
  ]
}

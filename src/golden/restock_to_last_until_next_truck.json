{
  "start": "2027-07-01",
  "days": 9,
  "warm_up_days": 0,
  "products": [
    {
      "name": "red",
      "shelf_life_days": 5,
      "scarce": ["O-"],
      "types": [{"name": "O-", "collected_per_day": 1.5}]
    }
  ],
  "hospitals": [
    {
      "name": "Town",
      "shipping_days": 1,
      "demand": [{"product": "red", "type": "O-", "patients_per_day": 0.3}]
    }
  ],
  "policies": [{"name": "p", "stock": [{"units": 1}], "schedule": [{"weekdays": ["mon", "thu"]}]}]
}

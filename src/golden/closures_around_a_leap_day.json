{
  "start": "2028-02-27",
  "days": 7,
  "warm_up_days": 0,
  "products": [
    {"name": "red", "shelf_life_days": 3, "types": [{"name": "O-", "collected_per_day": 0.8}]}
  ],
  "hospitals": [{"name": "North", "shipping_days": 1, "demand": []}],
  "closures": [
    {"hospitals": ["North"], "season": {"from": "02-20", "to": "02-28"}},
    {"hospitals": ["North"], "season": {"from": "03-01", "to": "03-02"}},
    {"hospitals": ["North"], "season": {"from": "03-02", "to": "03-02"}, "days": 2}
  ],
  "policies": [{"name": "p", "stock": [{"units": 1, "send": "freshest"}]}]
}

# Blood Shelf Life Planner

Simulates dated blood units moving between a center and its hospitals, to compare stocking, substitution and return policies.

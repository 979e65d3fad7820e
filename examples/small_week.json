{
  "results_date": "2027-03-01",
  "max_plates": 1,
  "panels": [
    {"name": "wheat", "rows": 3, "columns": 4, "controls": ["A1", "C4"],
     "reagent_wells": 50, "plate_cost": 100.00, "well_cost": 2.00}
  ],
  "customers": [{"name": "Hill Farm"}, {"name": "Vale Cereals"}],
  "orders": [
    {"id": "H-1", "customer": "Hill Farm", "panels": ["wheat"], "deadline": "2027-03-05",
     "families": [{"parents": ["Avon", "Brue"], "offspring": ["AB1", "AB2", "AB3", "AB4"]}]},
    {"id": "V-1", "customer": "Vale Cereals", "panels": ["wheat"], "deadline": "2027-03-12",
     "samples": ["V1", "V2", "V3", "V4", "V5", "V6"], "may_split": true}
  ]
}

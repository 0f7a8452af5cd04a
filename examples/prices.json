{
  "per_quintal": [2425, 2400, 2275],
  "below_grade_per_quintal": 1900,
  "cleaning_per_quintal": 15,
  "drying_per_quintal_point": 8,
  "max_cleanings": 3
}

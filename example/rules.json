{
  "year": 2027,
  "divisions": [
    { "name": "Beginner" },
    { "name": "Intermediate", "wins": 2 },
    { "name": "Advanced", "wins": 4 },
    { "name": "Professional", "paid_work": true }
  ],
  "classes": [
    { "name": "101 Beginner piecing", "skill": "piecing", "divisions": ["Beginner"] },
    { "name": "102 Intermediate piecing", "skill": "piecing", "divisions": ["Intermediate"] },
    { "name": "103 Master piecing", "skill": "piecing", "divisions": ["Advanced", "Professional"] },
    { "name": "201 Beginner stitching", "skill": "stitching", "divisions": ["Beginner"] },
    { "name": "202 Amateur stitching", "skill": "stitching", "divisions": ["Intermediate", "Advanced"] },
    { "name": "203 Professional stitching", "skill": "stitching", "divisions": ["Professional"] }
  ],
  "winning_places": 1,
  "min_entrants": 3,
  "retire_after_wins": 3,
  "thin_wins_retire": true,
  "max_age": 5
}

{
  "month": "2027-03",
  "time_zone": "Europe/London",
  "rest_hours": 11,
  "limits": {"days_in_a_row": 5, "nights_in_a_row": 3, "hours_in_7_days": 37.5},
  "shifts": [
    {"name": "long", "start": "07:00", "end": "19:30",
     "needs": [{"skill": "charge", "count": 1}, {"skill": "nurse", "count": 2},
               {"skill": "aide", "count": 2}]},
    {"name": "mid", "start": "10:00", "end": "20:00",
     "needs": [{"skill": "charge", "count": 1}, {"skill": "nurse", "count": 1},
               {"skill": "aide", "count": 0}]},
    {"name": "short", "start": "07:00", "end": "13:00",
     "needs": [{"skill": "charge", "count": 1}, {"skill": "nurse", "count": 1},
               {"skill": "aide", "count": 3}]},
    {"name": "clinic", "start": "09:00", "end": "13:00",
     "needs": [{"skill": "charge", "count": 0}, {"skill": "nurse", "count": 1},
               {"skill": "aide", "count": 2}]},
    {"name": "late", "start": "14:00", "end": "22:00",
     "needs": [{"skill": "charge", "count": 1}, {"skill": "nurse", "count": 1},
               {"skill": "aide", "count": 1}]},
    {"name": "pm clinic", "start": "13:00", "end": "17:00",
     "needs": [{"skill": "charge", "count": 1}, {"skill": "nurse", "count": 2},
               {"skill": "aide", "count": 3}]},
    {"name": "early", "start": "07:00", "end": "15:00",
     "needs": [{"skill": "charge", "count": 1}, {"skill": "nurse", "count": 3},
               {"skill": "aide", "count": 2}]},
    {"name": "night", "start": "21:30", "end": "07:30", "night": true,
     "needs": [{"skill": "charge", "count": 1}, {"skill": "nurse", "count": 1},
               {"skill": "aide", "count": 1}]}
  ],
  "staff": [
    {"name": "Person 1", "skills": ["charge", "nurse", "aide"], "contracted_hours": 190},
    {"name": "Person 2", "skills": ["charge", "nurse", "aide"], "contracted_hours": 190},
    {"name": "Person 3", "skills": ["charge", "nurse", "aide"], "contracted_hours": 190},
    {"name": "Person 4", "skills": ["nurse", "aide"], "contracted_hours": 190},
    {"name": "Person 5", "skills": ["nurse", "aide"], "contracted_hours": 190},
    {"name": "Person 6", "skills": ["nurse", "aide"], "contracted_hours": 190},
    {"name": "Person 7", "skills": ["nurse", "aide"], "contracted_hours": 190},
    {"name": "Person 8", "skills": ["nurse", "aide"], "contracted_hours": 190},
    {"name": "Person 9", "skills": ["aide"], "contracted_hours": 190},
    {"name": "Person 10", "skills": ["aide"], "contracted_hours": 190},
    {"name": "Person 11", "skills": ["charge", "nurse", "aide"], "contracted_hours": 190},
    {"name": "Person 12", "skills": ["charge", "nurse", "aide"], "contracted_hours": 190},
    {"name": "Person 13", "skills": ["charge", "nurse", "aide"], "contracted_hours": 190},
    {"name": "Person 14", "skills": ["nurse", "aide"], "contracted_hours": 190},
    {"name": "Person 15", "skills": ["nurse", "aide"], "contracted_hours": 190},
    {"name": "Person 16", "skills": ["nurse", "aide"], "contracted_hours": 190},
    {"name": "Person 17", "skills": ["nurse", "aide"], "contracted_hours": 190},
    {"name": "Person 18", "skills": ["nurse", "aide"], "contracted_hours": 190},
    {"name": "Person 19", "skills": ["aide"], "contracted_hours": 190},
    {"name": "Person 20", "skills": ["aide"], "contracted_hours": 190},
    {"name": "Person 21", "skills": ["charge", "nurse", "aide"], "contracted_hours": 190},
    {"name": "Person 22", "skills": ["charge", "nurse", "aide"], "contracted_hours": 190},
    {"name": "Person 23", "skills": ["charge", "nurse", "aide"], "contracted_hours": 190},
    {"name": "Person 24", "skills": ["nurse", "aide"], "contracted_hours": 190},
    {"name": "Person 25", "skills": ["nurse", "aide"], "contracted_hours": 190},
    {"name": "Person 26", "skills": ["nurse", "aide"], "contracted_hours": 190},
    {"name": "Person 27", "skills": ["nurse", "aide"], "contracted_hours": 190},
    {"name": "Person 28", "skills": ["nurse", "aide"], "contracted_hours": 190},
    {"name": "Person 29", "skills": ["aide"], "contracted_hours": 190},
    {"name": "Person 30", "skills": ["aide"], "contracted_hours": 190},
    {"name": "Person 31", "skills": ["charge", "nurse", "aide"], "contracted_hours": 190},
    {"name": "Person 32", "skills": ["charge", "nurse", "aide"], "contracted_hours": 190},
    {"name": "Person 33", "skills": ["charge", "nurse", "aide"], "contracted_hours": 190},
    {"name": "Person 34", "skills": ["nurse", "aide"], "contracted_hours": 190},
    {"name": "Person 35", "skills": ["nurse", "aide"], "contracted_hours": 190},
    {"name": "Person 36", "skills": ["nurse", "aide"], "contracted_hours": 190},
    {"name": "Person 37", "skills": ["nurse", "aide"], "contracted_hours": 190},
    {"name": "Person 38", "skills": ["nurse", "aide"], "contracted_hours": 190},
    {"name": "Person 39", "skills": ["aide"], "contracted_hours": 190},
    {"name": "Person 40", "skills": ["aide"], "contracted_hours": 190}
  ]
}

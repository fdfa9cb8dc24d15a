{
  "month": "2027-03",
  "time_zone": "Europe/London",
  "rest_hours": 11,
  "shifts": [
    {"name": "early", "start": "07:00", "end": "15:00",
     "needs": [{"skill": "nurse", "count": 2}, {"skill": "aide", "count": 1}]},
    {"name": "late", "start": "14:00", "end": "22:00",
     "needs": [{"skill": "nurse", "count": 1}, {"skill": "aide", "count": 1}]},
    {"name": "night", "start": "21:30", "end": "07:30",
     "needs": [{"skill": "charge", "count": 1}, {"skill": "aide", "count": 1}]}
  ],
  "staff": [
    {"name": "Ana", "skills": ["charge", "nurse"], "contracted_hours": 164,
     "leave": [{"first": "2027-03-23", "last": "2027-03-27"}]},
    {"name": "Ben", "skills": ["charge", "nurse"], "contracted_hours": 148,
     "last_shift_ended": "2027-03-01T07:30"},
    {"name": "Chloe", "skills": ["charge", "nurse"], "contracted_hours": 178,
     "leave": [{"first": "2027-03-22", "last": "2027-03-22"}]},
    {"name": "Dev", "skills": ["nurse"], "contracted_hours": 161,
     "leave": [{"first": "2027-03-25", "last": "2027-03-29"}]},
    {"name": "Elif", "skills": ["nurse"], "contracted_hours": 165},
    {"name": "Femi", "skills": ["nurse", "aide"], "contracted_hours": 131,
     "last_shift_ended": "2027-03-01T07:30"},
    {"name": "Grace", "skills": ["nurse", "aide"], "contracted_hours": 172,
     "last_shift_ended": "2027-03-01T07:30"},
    {"name": "Hugo", "skills": ["nurse", "aide"], "contracted_hours": 164},
    {"name": "Ines", "skills": ["aide"], "contracted_hours": 135,
     "leave": [{"first": "2027-03-09", "last": "2027-03-14"}]},
    {"name": "Jon", "skills": ["aide"], "contracted_hours": 130},
    {"name": "Kofi", "skills": ["aide"], "contracted_hours": 170,
     "leave": [{"first": "2027-03-14", "last": "2027-03-15"}]},
    {"name": "Lena", "skills": ["aide"], "contracted_hours": 142}
  ],
  "pins": [
    {"date": "2027-03-01", "shift": "early", "skill": "nurse", "staff": "Ana"}
  ]
}

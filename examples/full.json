{
  "hours": {"start": "08:30", "end": "17:00"},
  "rooms": [
    {"name": "Atlantis", "seats": 20, "closed": true},
    {"name": "Elm", "seats": 8}
  ],
  "meetings": [
    {"id": "board", "organizer": "ann", "room": "Atlantis", "people": 6,
     "when": {"start": "2027-01-11 10:00", "end": "2027-01-11 11:00"}},
    {"id": "retro", "organizer": "bo", "room": "Atlantis", "people": 6,
     "when": {"start": "2027-01-11 14:00", "end": "2027-01-11 15:00"}},
    {"id": "exam", "organizer": "di", "room": "Atlantis", "people": 6, "fixed_time": true,
     "when": {"start": "2027-01-11 16:00", "end": "2027-01-11 17:00"}},
    {"id": "sales", "organizer": "cy", "room": "Elm", "people": 8,
     "when": {"start": "2027-01-11 09:30", "end": "2027-01-11 12:00"}},
    {"id": "audit", "organizer": "cy", "room": "Elm", "people": 8,
     "when": {"start": "2027-01-11 14:00", "end": "2027-01-11 17:00"}}
  ],
  "stand_in": {
    "organizers": {"ann": {"answer": "agree"}, "bo": {"answer": "decline"}}
  }
}

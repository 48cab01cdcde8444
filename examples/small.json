{
  "rooms": [
    {"name": "Atlantis", "seats": 20, "equipment": ["video"], "closed": true},
    {"name": "Lagoon", "seats": 40, "closed": true},
    {"name": "Oak", "seats": 12, "equipment": ["video"]},
    {"name": "Elm", "seats": 8, "equipment": ["video"],
     "outages": [{"equipment": "video", "when": {"start": "2027-01-11 11:30", "end": "2027-01-11 13:00"}}]},
    {"name": "Nook", "seats": 4}
  ],
  "meetings": [
    {"id": "board", "organizer": "ann", "room": "Atlantis", "people": 12, "needs": ["video"],
     "when": {"start": "2027-01-11 09:00", "end": "2027-01-11 10:00"}},
    {"id": "design", "organizer": "bo", "room": "Oak", "people": 7,
     "when": {"start": "2027-01-11 09:00", "end": "2027-01-11 10:00"}},
    {"id": "pairing", "organizer": "cy", "room": "Elm", "people": 2,
     "when": {"start": "2027-01-11 09:00", "end": "2027-01-11 10:00"}},
    {"id": "sales-call", "organizer": "dee", "room": "Atlantis", "people": 6, "needs": ["video"],
     "when": {"start": "2027-01-11 11:00", "end": "2027-01-11 12:00"}},
    {"id": "hiring", "organizer": "eli", "room": "Oak", "people": 3,
     "when": {"start": "2027-01-11 11:00", "end": "2027-01-11 12:00"}},
    {"id": "retro", "organizer": "ann", "room": "Lagoon", "people": 10,
     "when": {"start": "2027-01-11 13:00", "end": "2027-01-11 14:00"}},
    {"id": "budget", "organizer": "fay", "room": "Oak", "people": 4,
     "when": {"start": "2027-01-11 13:00", "end": "2027-01-11 14:00"}},
    {"id": "standup", "organizer": "cy", "room": "Lagoon", "people": 4,
     "when": {"start": "2027-01-11 14:00", "end": "2027-01-11 15:00"}},
    {"id": "all-hands", "organizer": "dee", "room": "Lagoon", "people": 35,
     "when": {"start": "2027-01-11 15:00", "end": "2027-01-11 16:00"}}
  ],
  "stand_in": {
    "delay_ms": 20,
    "hold_ms": 1000,
    "organizers": {
      "bo": {"answer": "agree", "after_ms": 1500},
      "cy": {"answer": "agree", "after_ms": 200},
      "eli": {"answer": "decline", "after_ms": 500},
      "fay": {"answer": "silence"}
    }
  }
}

{
  "staff": ["care@nights.example", "lead@nights.example"],
  "automatic_senders": ["@helpdesk.example"],
  "automatic_phrases": ["your ticket is open"],
  "instant_seconds": 45,
  "order_words": ["ORD-", "booking"],
  "order_min_digits": 6,

  "offset": "-03:30",
  "clock_changes": [
    {"at": "2026-03-08T02:00:00-03:30", "offset": "-02:30"},
    {"at": "2026-11-01T02:00:00-02:30", "offset": "-03:30"}
  ],

  "hours": {
    "wed": ["22:30-06:00"],
    "thu": ["22:30-06:00"],
    "fri": ["22:30-06:00"],
    "sat": ["22:30-06:00"],
    "sun": ["22:30-06:00"]
  },
  "closed_days": ["2026-07-01"]
}

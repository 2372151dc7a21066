{
  "staff": ["@wassalni.example"],
  "partners": ["@koshary.example"],
  "automatic_phrases": ["we have received your message", "تم استلام رسالتك"],

  "offset": "+02:00",
  "clock_changes": [
    {"at": "2026-04-24T00:00:00+02:00", "offset": "+03:00"},
    {"at": "2026-10-30T00:00:00+03:00", "offset": "+02:00"}
  ],

  "hours": {
    "sat": ["09:00-17:00"],
    "sun": ["09:00-17:00"],
    "mon": ["09:00-17:00"],
    "tue": ["09:00-17:00"],
    "wed": ["09:00-17:00"],
    "thu": ["09:00-17:00"]
  },
  "seasons": [
    {
      "name": "Ramadan",
      "first_day": "2026-02-19",
      "last_day": "2026-03-19",
      "hours": {
        "sat": ["10:00-15:00", "21:00-02:00"],
        "sun": ["10:00-15:00", "21:00-02:00"],
        "mon": ["10:00-15:00", "21:00-02:00"],
        "tue": ["10:00-15:00", "21:00-02:00"],
        "wed": ["10:00-15:00", "21:00-02:00"],
        "thu": ["10:00-15:00", "21:00-02:00"]
      }
    }
  ],
  "closed_days": ["2026-03-21", "2026-03-22"]
}

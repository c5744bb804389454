{
  "allowance": "20GB",
  "renews_on": 1,
  "free_from": "00:00",
  "free_until": "06:00",
  "speed": "250kB",
  "busy_speed": "50kB",
  "busy_people": 3,
  "overhead": "10kB"
}

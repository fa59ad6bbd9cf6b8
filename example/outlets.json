{
  "agency": { "url": "http://127.0.0.1:8000/agency", "rank": 1, "max_fetches": 4 },
  "daily": { "url": "http://127.0.0.1:8000/daily", "rank": 2 }
}

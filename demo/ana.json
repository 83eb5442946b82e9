{
  "debater": "ana",
  "words_per_minute": 240,
  "cards": [
    {
      "id": "seas",
      "text": "As we noted above, teh seas will rise a meter by 2100, and coastal cities will flood every year.",
      "highlights": [
        {"id": "h1", "start": 23, "end": 45},
        {"id": "h2", "start": 46, "end": 84}
      ]
    },
    {
      "id": "crops",
      "text": "Heat ruins harvests. Wheat yields will collapse within a decade. Governments must act now.",
      "highlights": [
        {"id": "h3", "start": 0, "end": 19},
        {"id": "h4", "start": 27, "end": 47},
        {"id": "h5", "start": 82, "end": 89}
      ]
    }
  ],
  "speeches": [
    {"name": "1AC", "cards": ["seas", "crops"]},
    {"name": "2AC", "cards": ["seas"]}
  ]
}

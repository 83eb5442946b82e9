{
  "seas": {
    "version": 4,
    "text": "The seas will rise a meter by 2100,",
    "highlights": [
      {
        "id": "b1",
        "debater": "ben",
        "start": 4,
        "end": 18
      }
    ],
    "split_into": [
      "cities"
    ]
  },
  "cities": {
    "version": 1,
    "text": "and coastal cities will flood every year."
  },
  "crops": {
    "version": 9,
    "text": "Heat ruins harvests. Wheat yields will not collapse within a decade. Rich states act now; poor states act now."
  }
}

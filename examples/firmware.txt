# Mexico abolished summer time in 2022, and Egypt brought it back in 2023.
region Europe/Berlin
years 2016 2027
offset +01:00
2016-03-27T01:00:00Z +02:00
2016-10-30T01:00:00Z +01:00
2017-03-26T01:00:00Z +02:00
2017-10-29T01:00:00Z +01:00
2018-03-25T01:00:00Z +02:00
2018-10-28T01:00:00Z +01:00
2019-03-31T01:00:00Z +02:00
2019-10-27T01:00:00Z +01:00
2020-03-29T01:00:00Z +02:00
2020-10-25T01:00:00Z +01:00
2021-03-28T01:00:00Z +02:00
2021-10-31T01:00:00Z +01:00
2022-03-27T01:00:00Z +02:00
2022-10-30T01:00:00Z +01:00
2023-03-26T01:00:00Z +02:00
2023-10-29T01:00:00Z +01:00
2024-03-31T01:00:00Z +02:00
2024-10-27T01:00:00Z +01:00
2025-03-30T01:00:00Z +02:00
2025-10-26T01:00:00Z +01:00
2026-03-29T01:00:00Z +02:00
2026-10-25T01:00:00Z +01:00
2027-03-28T01:00:00Z +02:00
2027-10-31T01:00:00Z +01:00

region America/Mexico_City
years 2016 2027
offset -06:00
2016-04-03T08:00:00Z -05:00
2016-10-30T07:00:00Z -06:00
2017-04-02T08:00:00Z -05:00
2017-10-29T07:00:00Z -06:00
2018-04-01T08:00:00Z -05:00
2018-10-28T07:00:00Z -06:00
2019-04-07T08:00:00Z -05:00
2019-10-27T07:00:00Z -06:00
2020-04-05T08:00:00Z -05:00
2020-10-25T07:00:00Z -06:00
2021-04-04T08:00:00Z -05:00
2021-10-31T07:00:00Z -06:00
2022-04-03T08:00:00Z -05:00
2022-10-30T07:00:00Z -06:00

region Africa/Cairo
years 2016 2027
offset +02:00
2023-04-27T22:00:00Z +03:00
2023-10-26T21:00:00Z +02:00
2024-04-25T22:00:00Z +03:00
2024-10-31T21:00:00Z +02:00
2025-04-24T22:00:00Z +03:00
2025-10-30T21:00:00Z +02:00
2026-04-23T22:00:00Z +03:00
2026-10-29T21:00:00Z +02:00
2027-04-29T22:00:00Z +03:00
2027-10-28T21:00:00Z +02:00

region Asia/Kolkata
years 2016 2027
offset +05:30

# Chile's summers span New Year, and the one in 2022 began a week late.
region America/Santiago
years 2019 2027
offset -03:00
2019-04-07T03:00:00Z -04:00
2019-09-08T04:00:00Z -03:00
2020-04-05T03:00:00Z -04:00
2020-09-06T04:00:00Z -03:00
2021-04-04T03:00:00Z -04:00
2021-09-05T04:00:00Z -03:00
2022-04-03T03:00:00Z -04:00
2022-09-11T04:00:00Z -03:00
2023-04-02T03:00:00Z -04:00
2023-09-03T04:00:00Z -03:00
2024-04-07T03:00:00Z -04:00
2024-09-08T04:00:00Z -03:00
2025-04-06T03:00:00Z -04:00
2025-09-07T04:00:00Z -03:00
2026-04-05T03:00:00Z -04:00
2026-09-06T04:00:00Z -03:00
2027-04-04T03:00:00Z -04:00
2027-09-05T04:00:00Z -03:00

Waits in open hours since Thu 2026-02-19, as of Sun 2026-02-22 21:35 +0200
Read 6 requests, 3 human answers, 4 automatic notices, 2 internal forwards.
Left out 1 earlier wait.

                              Typical  Average  Longest  Answered  Unanswered
Wait for a human answer        1h 05m   1h 05m   1h 45m         2           1
If automatic notices counted       0m       0m       1m         3           0

Longest waits
 Waited  Asked                 Answered              Order  Customer
11h 35m  Sat 2026-02-21 14:00  not yet               48502  salma@mail.example
 1h 45m  Fri 2026-02-20 00:30  Sat 2026-02-21 10:15  48390  ali@mail.example
    25m  Sun 2026-02-22 21:10  Sun 2026-02-22 21:35  -      youssef@mail.example

Still owed an answer: 1
 So far  Asked                 Follow-ups  Order  Customer            Subject
11h 35m  Sat 2026-02-21 14:00           1  48502  salma@mail.example  Charged twice

Waits in open hours, as of Sun 2026-02-22 21:35 +0200
Read 5 requests, 2 human answers, 5 automatic notices, 2 internal forwards, 1 dismissed request.

                              Typical  Average  Longest  Answered  Unanswered
Wait for a human answer        5h 55m   5h 55m   9h 20m         2           1
If automatic notices counted       0m       0m       1m         3           0
Before corrections             1h 45m   1h 33m   2h 30m         3           1

Longest waits
 Waited  Asked                 Answered              Order  Customer
17h 05m  Fri 2026-02-20 00:30  not yet               48390  ali@mail.example
 9h 20m  Sat 2026-02-21 14:00  Sun 2026-02-22 13:20  48502  salma@mail.example
 2h 30m  Wed 2026-02-18 16:00  Thu 2026-02-19 11:30  48211  mona@mail.example

Still owed an answer: 1
 So far  Asked                 Follow-ups  Order  Customer          Subject
17h 05m  Fri 2026-02-20 00:30           0  48390  ali@mail.example  طلب رقم ٤٨٣٩٠

Corrections: 3 of 3 applied
Result   Customer              Time              Correction  Answered          Note
applied  salma@mail.example    2026-02-21 14:00  answered    2026-02-22 13:20  Omar phoned
applied  ali@mail.example      2026-02-21 10:15  automatic                     The courier app, not a person
applied  youssef@mail.example  2026-02-22 21:10  dismissed                     Our own test

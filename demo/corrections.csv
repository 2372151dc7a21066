customer,time,correction,answered,note
salma@mail.example,2026-02-21 14:00,answered,2026-02-22 13:20,Omar phoned
ali@mail.example,2026-02-21 10:15,automatic,,"The courier app, not a person"
youssef@mail.example,2026-02-22 21:10,dismissed,,Our own test

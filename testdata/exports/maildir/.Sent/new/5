Subject: Sent too

Hello
